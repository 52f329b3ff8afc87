// Where each segment is, and where its statements' lines are.
//
// A segment's position counts all the segments that were added before it, even those that have been
// removed since. So it never changes, and a statement's parts can use it to name their segments.
import ./layout { Batch, Manifest, Part, Segment }
import ./proofs/reconciled { all_parts, all_slots, first_slot }

// What's at one position. `segment` is none if the batch has been removed.
pub data Slot { batch_index: Int, batch_number: Int, segment: Segment? }

// The slot at each position.
pub fn slots_of(manifest: Manifest) -> List<Slot> {
  claim result.map(slot => slot.segment) == all_slots(manifest)
  claim name_their_batches(result, manifest.batches)

  var slots = List<Slot>()
  for batch_index, batch in manifest.batches {
    empty = Slot { batch_index, batch_number: batch.number, segment: none }
    slots.grow_by(batch.removed_segment_count, empty)
    slots += batch.segments.map(segment => Slot { ..empty, segment })
  }

  slots
}

// Whether each batch's index is in just the slots at its own positions.
pub spec fn name_their_batches(slots: [Slot], batches: [Batch]) -> Bool {
  slots.size == first_slot(batches, batches.size)
    and (every slot in slots { slot.batch_index < batches.size })
    and every index, batch in batches {
      (first, size) = (first_slot(batches, index), batch.all_slots().size)
      0 <= first and first + size <= slots.size and every position, slot in slots {
        (slot.batch_index == index) == (first <= position < first + size)
      }
    }
}

pub data ClosedPart { statement_number: Int, part: Part }

// The parts that have each position's lines, oldest first.
pub fn parts_by_position(manifest: Manifest) -> Map<Int, List<ClosedPart>> {
  claim every position: Int {
    (result.get(position) else []).map(closed => closed.part)
      == all_parts(manifest).filter(part => part.position == position)
  }

  parts = manifest.statements.flat_map(statement => {
    statement.parts.map(part => ClosedPart { statement_number: statement.number, part })
  })

  prove parts.map(closed => closed.part) == all_parts(manifest)
  parts.group_by(closed => closed.part.position)
}
