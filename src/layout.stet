// How headings, quoted text and names are written in every section of the report.
import printf
import ./paper { Result }

pub fn heading(title: Str) -> Text { "{title}\n{"=".repeat(title.size)}\n" }

pub fn one_line(text: Str) -> Text { printf.replace_control_chars(text.words().list().join(" ")) }

pub fn published_name(stated: Result) -> Text { "published {stated.name.title()}" }
