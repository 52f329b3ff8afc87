// A statement's totals by one field.
import ./money { Total }
import ./statements { Line, total_payable }

pub type Field = track | album | territory | format

pub data Group { line_count: Int = 0, payable: Total = 0 }
pub data Breakdown { field: Field, groups: Map<Text, Group> = Map() }

// Whether no line and no money is left out of the groups, or is in two of them.
spec fn Breakdown.adds_up_to(self, lines: [Line]) -> Bool {
  @groups.values().sum(group => group.line_count) == lines.size
    and @groups.values().sum(group => group.payable) == total_payable(lines)
}

pub fn Breakdown.add(edit self, line: Line) {
  claim every added: [Line] {
    if (old self).adds_up_to(added) { @adds_up_to(added + [line]) }
  }

  edit group = @groups.get_or_insert(value_of(line, @field), Group {})
  group.line_count += 1
  group.payable += line.payable()
}

// Each value with its group, in byte order.
pub fn Breakdown.rows(self) -> List<MapEntry<Text, Group>> {
  claim every added: [Line] {
    if @adds_up_to(added) {
      result.sum(row => row.value.line_count) == added.size
        and result.sum(row => row.value.payable) == total_payable(added)
    }
  }

  @groups.entry_list().sorted_by(row => row.key[..])
}

fn value_of(line: Line, field: Field) -> Str {
  names = line.sale.facts.names
  match field {
    :track => names.track else ""
    :album => names.album else ""
    :territory => names.territory else ""
    :format => names.format else ""
  }
}
