// A statement's totals by one field.
import ./money { Total }
import ./statements { Line }

pub type Field = track | album | territory | format

pub data Group { line_count: Int = 0, payable: Total = 0 }
pub data Breakdown { field: Field, groups: Map<Text, Group> = Map() }

pub fn Breakdown.add(edit self, line: Line) {
  edit group = @groups.get_or_insert(value_of(line, @field), Group {})
  group.line_count += 1
  group.payable += line.payable()
}

// Each value with its group, in byte order.
pub fn Breakdown.rows(self) -> List<MapEntry<Text, Group>> {
  @groups.entry_list().sorted_by(row => row.key[..])
}

fn value_of(line: Line, field: Field) -> Str {
  names = line.sale.facts.names
  match field {
    :track => names.track else ""
    :album => names.album else ""
    :territory => names.territory else ""
    :format => names.format else ""
  }
}
