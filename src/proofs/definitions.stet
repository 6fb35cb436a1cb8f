// The proof that a step brings in no name but from a definition that it uses.
part of definitions

spec fn has_only(shape: Shape, allowed: Set<Text>) -> Bool {
  every name: Text {
    if has_name(shape, name) { allowed.has(name) }
  }
}

// No definition of one of these names uses any other name.
spec fn Definitions.keep_to(self, allowed: Set<Text>) -> Bool {
  every name, definition in @by_name {
    if allowed.has(name) { has_only(nameless(definition.term), allowed) }
  }
}

proof fn Definitions.call_keeps_names(self, shape: Shape, allowed: Set<Text>) {
  require @keep_to(allowed), has_only(shape, allowed)
  claim if @call_of(shape) is some(call) {
    has_only(call.body, allowed)
      and every argument in call.arguments { has_only(argument, allowed) }
  }

  if shape is :apply(function, _) { @call_keeps_names(function, allowed) }
}

proof fn Definitions.rule_keeps_names(self, shape: Shape, allowed: Set<Text>, name: Text) {
  require @keep_to(allowed), has_only(shape, allowed), not allowed.has(name)
  claim if outcome_of(shape, self) is :gives(next) { not has_name(next, name) }

  @call_keeps_names(shape, allowed)
  if @call_of(shape) is some(call) { shapes.adds_no_name(call.body, 0, call.arguments, name) }
  if shape is :apply(:lambda(body), argument) { shapes.adds_no_name(body, 0, [argument], name) }
}

proof fn Definitions.step_keeps_names(
  self,
  shape: Shape,
  order: Order,
  allowed: Set<Text>,
  name: Text,
) {
  require @keep_to(allowed), has_only(shape, allowed), not allowed.has(name)
  claim if step(shape, order, self) is :gives(next) { not has_name(next, name) }

  @rule_keeps_names(shape, allowed, name)
  prove not has_name(shape, name)
  match shape {
    :number(_) | :truth(_) | :free(_) | :bound(_) => {}
    :lambda(a) => @step_keeps_names(a, order, allowed, name)
    :apply(a, b) | :operation(_, a, b) => {
      @step_keeps_names(a, order, allowed, name)
      @step_keeps_names(b, order, allowed, name)
    }
    :conditional(a, b, c) => {
      @step_keeps_names(a, order, allowed, name)
      @step_keeps_names(b, order, allowed, name)
      @step_keeps_names(c, order, allowed, name)
    }
  }
}

proof fn Definitions.steps_keep_names(
  self,
  count: Int,
  start: Shape,
  order: Order,
  allowed: Set<Text>,
) {
  require @keep_to(allowed), has_only(start, allowed)
  claim if after(count, start, order, self) is some(reached) { has_only(reached, allowed) }

  if count <= 0 { return }
  @steps_keep_names(count - 1, start, order, allowed)
  if after(count - 1, start, order, self) is some(shape)
      and step(shape, order, self) is :gives(next) {
    prove every name: Text {
      if not allowed.has(name) { not has_name(next, name) }
    } by {
      @step_keeps_names(shape, order, allowed, name)
    }
  }
}
