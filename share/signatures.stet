// How a skipper's questions and answers are signed.

pub fn shown(name: Str, boat: Str) -> Text {
  if boat.is_blank() { name } else { "{name}, aboard {boat}" }
}
