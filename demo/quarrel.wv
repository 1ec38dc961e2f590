plugin quarrel

# Together with readonly's requests, this one makes a cycle.
order tidy before audit.trace
