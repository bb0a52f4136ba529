pub table Screen | label: Str {
  review         | "Review"
  lists          | "Day lists"
  tasks          | "Tasks"
  free_time      | "Free time"
}

pub var shown = Screen.review

pub fn show(screen: Screen) { @shown = screen }
