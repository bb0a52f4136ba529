pub table Screen | label: Str {
  review         | "Review"
  lists          | "Day lists"
}

pub var shown = Screen.review

pub fn show(screen: Screen) { @shown = screen }
