// What the scripts in test/ share.

pub data Wrong { what: Text }

pub fn insist(is_right: Bool, what: Str) fails Wrong {
  if not is_right { fail Wrong { what } }
}

// Returns the script's one argument, or `usual` if it has none.
pub fn size_argument(usual: Size) -> Size fails Wrong {
  [argument] = Env.args() else return usual
  Size.of(argument.to_int() else -1) else fail Wrong { what: "the size" }
}
