// A Go program, as the checker sees it.

pub data Position { file: Text, line: Size, column: Size }

pub fn Position.shown(self) -> Text { "{@file}:{@line}:{@column}" }

pub data Function { name: Text, position: Position }

pub data Program {
  functions: List<Function>,
  warnings: List<Text>,  // These name the code that was left out.
}
