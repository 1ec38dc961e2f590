// Works out what a world prints. It renames nothing and makes no layers: it looks up each name and
// each function's hooks as it runs.
import ./code { Arm, Step, Term }
import ./model { Function, Hook, World }

// Every value is kept as the text that it prints as. `running` has the label of each hook whose
// body is under way, and isn't waiting for a `proceed`.
type Play {
  world: read World,
  nestings: Map<Text, List<Hook>>,
  globals: Map<(Text, Text), Text>,
  running: List<Text> = [],
  passed_through: Set<Text> = Set(),
  tossed: Size = 0,
  log: List<Text> = [],
}

// One call of a function, on its way in. `hooks` are those that it has yet to go through.
data Call { function: Function, hooks: List<Hook>, arguments: List<Text> }

// `onward` is where a hook's `proceed` goes.
data Frame { owner: Text, locals: Map<Text, Text>, onward: Call }

// `passed_through` has the label of each hook that a call found busy.
pub data Outcome { log: List<Text>, passed_through: Set<Text> }

pub fn play_out(world: World) -> Outcome {
  var play = Play {
    world,
    nestings: Map.of(world.targets(), target => (target.name, world.nesting(target))),
    globals: Map.of(world.globals, global => ((global.owner, global.name), global.initial())),
  }

  _ = play.call("core", "main", [])
  Outcome { log: play.log, passed_through: play.passed_through }
}

fn Play.call(edit self, caller: Str, name: Str, arguments: [Text]) -> Text {
  named = @world.functions.filter(function => function.name == name)
  function = named.first_where(each => each.owner == caller)
    else named.first_where(each => each.owner == "core")
    else panic("{caller} has no {name}")
  hooks = if function.owner == "core" { copy @nestings[name] } else { [] }
  @enter(Call { function, hooks, arguments })
}

fn Play.enter(edit self, call: Call) -> Text {
  [hook, ..] = call.hooks else {
    locals = bind(call.function.parameters, call.arguments)
    var frame = Frame { owner: call.function.owner, locals, onward: call }
    return @steps(call.function.steps, edit frame) else "nil"
  }

  onward = Call { ..call, hooks: call.hooks[1..] }
  if hook.is_nonreentrant and @running.has(hook.label) {
    @passed_through.add(hook.label)
    return @enter(onward)
  }

  var frame = Frame { owner: hook.plugin, locals: bind(hook.parameters, call.arguments), onward }
  match hook.kind {
    :around => @body(hook, edit frame) else "nil"
    :before => {
      _ = @body(hook, edit frame)
      @enter(onward)
    }
    :after => {
      answer = @enter(onward)
      if hook.result is some(name) { frame.locals[name] = answer }
      _ = @body(hook, edit frame)
      answer
    }
  }
}

fn Play.body(edit self, hook: Hook, edit frame: Frame) -> Text? {
  @running.push(hook.label)
  answer = @steps(hook.steps, edit frame)
  _ = @running.pop()
  answer
}

fn bind(names: [Text], values: [Text]) -> Map<Text, Text> {
  var locals = Map<Text, Text>()
  for at, name in names { locals[name] = values[at] }
  locals
}

// Gives what a `return` returned, if one did.
fn Play.steps(edit self, steps: [Step], edit frame: Frame) -> Text? {
  outer_names = frame.locals.keys()
  for step in steps {
    if @step(step, edit frame) is some(answer) { return answer }
  }

  frame.locals.retain((name, _) => outer_names.has(name))
  none
}

fn Play.step(edit self, step: Step, edit frame: Frame) -> Text? {
  match step {
    :show(terms) => {
      line = @values(terms, frame).join(" ")
      @log.push(line)
    }
    :declare(name, term) => frame.locals[name] = @value(term, frame)
    :assign(name, term) => {
      value = @value(term, frame)
      key = @global_key(name, frame)
      if frame.locals.has(name) { frame.locals[name] = value } else { @globals[key] = value }
    }
    :run(term) => _ = @value(term, frame)
    :give_back(some(term)) => return @value(term, frame)
    :give_back(none) => return "nil"
    :repeat(arm) => while @is_taken(arm, frame) {
      if @steps(arm.steps, edit frame) is some(answer) { return answer }
    }
    :choose(arms, otherwise) => {
      for arm in arms {
        if @is_taken(arm, frame) { return @steps(arm.steps, edit frame) }
      }

      return @steps(otherwise, edit frame)
    }
  }

  none
}

fn Play.is_taken(edit self, arm: Arm, frame: Frame) -> Bool {
  _ = @value(arm.term, frame)
  @tossed += 1
  @world.coins.get(@tossed - 1) == true
}

fn Play.global_key(self, name: Text, frame: Frame) -> (Text, Text) {
  if @globals.has((frame.owner, name)) { (frame.owner, name) } else { ("core", name) }
}

fn Play.values(edit self, terms: [Term], frame: Frame) -> List<Text> {
  var values = List<Text>()
  for term in terms { values.push(@value(term, frame)) }
  values
}

fn Play.value(edit self, term: Term, frame: Frame) -> Text {
  match term {
    :word(word) => word
    :variable(name) => frame.locals.get(name) else @globals[@global_key(name, frame)]
    :hooked => frame.onward.function.name
    :call(name, terms) => {
      arguments = @values(terms, frame)
      @call(frame.owner, name, arguments)
    }
    :proceed(terms) => {
      arguments = @values(terms, frame) + frame.onward.arguments[terms.size..]
      waiting = @running.pop() else panic("only a hook's body can proceed")
      answer = @enter(Call { ..frame.onward, arguments })
      @running.push(waiting)
      answer
    }
    :same(left, right) => {
      first = @value(left, frame)
      "{first == @value(right, frame)}"
    }
    :minus_length(inner) => "{-@value(inner, frame).size}"
  }
}
