// What holds as a Scope goes through a body.
part of scope

spec fn Scope.sight(self) -> Sight { Sight { locals: @declared, own: @own, core: @core } }

spec fn Scope.allows(self, use: Use) -> Bool {
  match use {
    :variable(name) => @variables.has(name)
    :assignment(name) => @locals.get(name) is not some(:parameter)
    :call(name) => is_callable(name, @own, @core)
    :proceed => @hook is some(hook) and hook.kind is :around
    :proceed_with(count) => @hook is some(hook) and count == hook.arity
    :give_back => @hook is none or (@hook is some(hook) and hook.kind is :around)
  }
}

spec fn is_same_body(before: Scope, after: Scope) -> Bool {
  identical(after.own, before.own)
    and identical(after.core, before.core)
    and after.hook == before.hook
    and every name in before.variables { after.variables.has(name) }
}

spec fn is_back_at(before: Scope, after: Scope) -> Bool {
  is_same_body(before, after)
    and after.declared == before.declared
    and every name: Text { after.locals.get(name) == before.locals.get(name) }
}

// The locals that the statements declare are new, and are all that has come into sight.
spec fn is_past(statements: [Statement], before: Scope, after: Scope) -> Bool {
  is_same_body(before, after) and every name: Text {
    if declares(statements, name) {
      not before.locals.has(name) and after.locals.get(name) is some(:variable)
    } else {
      after.locals.get(name) == before.locals.get(name)
    }
  }
}

spec fn declares(statements: [Statement], name: Text) -> Bool {
  any statement in statements {
    statement.action is :declare(local, _) and local.text == name
  }
}
