// What `@cache` and `@lru_cache` cost, whether or not their savings are counted.
part of analysis

fn why_unsaved(cache: syntax.Cache) -> Text {
  if cache.keeps_all { return "The memo's savings aren't counted." }
  "The memo's savings aren't counted, because `{cache.text}` may forget answers. Use `@cache` to keep them all."
}

// `subject` begins the reason for refusing it, as in "`f(xs)` passes".
fn Analysis.require_hashable(
  edit self,
  value: Value,
  cache: syntax.Cache,
  line: Int,
  subject: Str,
) {
  var parts = copy value
  parts.edit_collections((collection, _) => {
    if collection.kind is :tuple | :text | :range { return }
    if @setup.learn_hashed(collection.origins) { fail StartAgain { setup: @setup } }
    reason = "{subject} a {collection.kind.noun}, and `{cache.text}` has to hash its arguments"
    fail Unknown { line, reason }
  })
}

// Whether it's a parameter that still has the object that it was given.
fn Analysis.is_unchanged_parameter(self, variable: Variable) -> Bool {
  @frames.any(frame => {
    @module.functions[frame.function].parameters.any(parameter => {
      parameter.variable == variable and not parameter.is_reassigned
    })
  })
}

fn Analysis.charge_hashing(
  edit self,
  cache: syntax.Cache,
  arguments: [Expression],
  given: [Value],
  call: Expression,
) {
  var work = Growth {}
  for at, argument in arguments {
    var value = copy given[at]
    @require_hashable(value, cache, call.line, "`{call.text}` passes")

    // A string remembers its hash, but a tuple doesn't.
    if argument.form is :variable(variable) and @is_unchanged_parameter(variable) {
      value.edit_collections((collection, _) => {
        if collection.kind is :text { collection.size = linear.number(1) }
      })
    }

    work = work.plus(@weight(value, call))
  }

  @charge(work, call, "hashes its arguments")
}
