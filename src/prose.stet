// Turns statements into the paragraphs that are printed.
import ./animals { Animal }
import ./statements { Statement }

// Returns "Luna", "Luna and Mia" or "Luna, Mia and Pip".
fn names(group: [Animal]) -> Text {
  var listed = ""
  for index, animal in animals.in_order(group) {
    if index > 0 {
      listed.add(if index == group.size - 1 { " and " } else { ", " })
    }

    listed.add(animal.name)
  }

  listed
}

fn write_statement(statement: Statement) -> Text {
  var text = ""
  for part in statement.parts {
    match part {
      :plain(plain) => text.add(plain)
      :mark(mark) => text.add(names(mark.about(statement.animals)))
    }
  }

  text
}

fn write_paragraph(paragraph: [Statement]) -> Text { paragraph.map(write_statement).join(" ") }

pub fn write(said: [Statement]) -> Text {
  var paragraphs = List<Text>()
  for paragraph in said.chunks_by(statement => statement.paragraph) {
    paragraphs.push("{write_paragraph(paragraph)}\n")
  }

  paragraphs.join("\n")
}
