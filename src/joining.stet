// Joins matching statements about companions.
import ./animals
import ./marks { Part }
import ./statements { Statement }

// What's said of a group may only be true of that very group, as "share a bed" is.
fn can_join(statement: Statement) -> Bool { statement.animals.size == 1 and not statement.is_apart }

// Statements match if their parts are equal, with the details filled in. The joined statement takes
// the place of the first.
pub fn join(said: [Statement]) -> List<Statement> {
  var joined = List<Statement>(), positions = Map<List<Part>, Size>()
  for statement in said {
    if not can_join(statement) {
      joined.push(statement)
    } else if positions.get(statement.parts) is some(position) {
      joined[position].animals.extend(statement.animals)
    } else {
      positions[statement.parts] = joined.size
      joined.push(statement)
    }
  }

  joined.map(statement => Statement { ..statement, animals: animals.in_order(statement.animals) })
}
