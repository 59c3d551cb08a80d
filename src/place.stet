// A line of a source file. Every token has one, so they share the file's name.
pub data Place { file: Frozen<Text>, line: Int }

pub Place is Shown {
  fn text(self) -> Text { "{@file.value}:{@line}" }
}
