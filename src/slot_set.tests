test "a set visits each slot that was added once, in order" (slots: List<Slot>) {
  var set = SlotSet(), visited = List<Slot>()
  for slot in slots { set.add(slot) }

  set.each(slot => visited.push(slot))
  expect visited
    == Set.of(slots).keys().sorted_by(slot => (slot.stack.bay, slot.stack.row, slot.tier))
}
