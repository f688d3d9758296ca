// Text and small pictures for the sheets. Each picture is centered on (0, 0) and fits a square of
// 100 units. They differ in shape as well as color, since most sheets will be photocopied.
import markup

pub const ink = "#22303c"
pub const red = "#c62f2f"
pub const green = "#17703a"

pub const dog: Html = """
  <g stroke="#22303c" stroke-width="3" stroke-linejoin="round" stroke-linecap="round">
  <path d="M12-25l9-12"/><circle cx="23" cy="-39" r="4" fill="#d9503f" stroke-width="2"/>
  <rect x="-23" y="-25" width="46" height="44" rx="10" fill="#dfe5ea"/>
  <path d="M-17-26Q-35-26-34 5Q-28 12-22 3ZM17-26Q35-26 34 5Q28 12 22 3Z" fill="#f29a2e"/>
  <rect x="-16" y="-15" width="32" height="14" rx="7" fill="#22303c"/>
  <path d="M-8-8h.1M8-8h.1" stroke="#b8f4ff" stroke-width="8"/>
  <path d="M-5 23v4a5 5 0 0 0 10 0v-4" fill="#f27d8a" stroke-width="2"/>
  <rect x="-14" y="4" width="28" height="20" rx="9" fill="#fff"/>
  <path d="M-4 9h8l-4 5zM0 14v4m-6 0h12" fill="#22303c" stroke-width="2.5"/>
  </g>
  """

// Goes beside the dog, and points east. Its outline keeps it clear against the fence.
pub const pointer: Html = """
  <path d="M38-15L57 0L38 15Z" fill="#22303c" stroke="#fff" stroke-width="5" paint-order="stroke"/>
  """

pub const kennel: Html = """
  <g stroke="#22303c" stroke-width="3" stroke-linejoin="round">
  <path d="M-30 37V-6L0-32L30-6V37Z" fill="#f7d491"/>
  <path d="M-42-5L0-42L42-5L35 3L0-27L-35 3Z" fill="#d9503f"/>
  <path d="M-14 37V16a14 14 0 0 1 28 0V37Z" fill="#5b4030"/>
  <path d="M-6-12a3 3 0 1 0-4 2a3 3 0 1 0 4 2H6a3 3 0 1 0 4-2a3 3 0 1 0-4-2Z" fill="#fff"
    stroke-width="1.5"/>
  </g>
  """

pub const rock: Html = """
  <g stroke="#22303c" stroke-width="3" stroke-linejoin="round" stroke-linecap="round">
  <path d="M-38 20L-30-12L-10-31L17-27L34-5L39 21L24 32H-24Z" fill="#858b93"/>
  <path d="M-30-12L-10-31L17-27L28-13L12-7L2-14L-12-5Z" fill="#fff"/>
  <path d="M14 5l6 12l-7 8M-20 10l4 10" fill="none" stroke-width="2"/>
  </g>
  """

pub const grass: Html = """
  <rect x="-50" y="-50" width="100" height="100" fill="#f8fcf0" stroke="#8a9a8c" stroke-width="2"/>
  """

pub const tuft: Html = """
  <path d="M-27 33l-6-10M-24 33v-14M-21 33l6-10" stroke="#a3c585" stroke-width="2.5" fill="none"/>
  """

pub const ice: Html = """
  <rect x="-50" y="-50" width="100" height="100" fill="#bfe3f7" stroke="#5f93b3" stroke-width="2"/>
  <path d="M-36-12l24-24M-34 4l14-14M12 36l24-24M22 8l12-12" stroke="#4f8fb8" stroke-width="3"
    stroke-linecap="round" fill="none"/>
  """

pub type Anchor = start | middle | end

pub fn label(x: Int, y: Int, size: Int, words: Str, anchor: Anchor = :start) -> Html {
  "<text x='{x}' y='{y}' font-size='{size}' text-anchor='{anchor.name}'>{words}</text>\n"
}

pub fn bold(x: Int, y: Int, size: Int, words: Str, anchor: Anchor = :start) -> Html {
  "<g font-weight='bold'>{label(x, y, size, words, anchor)}</g>"
}

pub fn placed(x: Int, y: Int, picture: Html, scale: F64 = 1.0) -> Html {
  "<g transform='translate({x} {y}) scale({scale.to_fixed(3)})'>{picture}</g>\n"
}
