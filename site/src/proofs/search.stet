// What holds while a search is under way. Once its queue is empty, these make it complete.
part of search

// Some visit gets to this stop's cell no more tired.
spec fn has_visit(visits: [Visit], stop: Stop) -> Bool {
  any visit in visits {
    visit.stop.cell == stop.cell and visit.stop.fatigue <= stop.fatigue
  }
}

// Each visit has been settled, or is still in the queue.
spec fn Search.has_waiting(self, waiting: [(Int, Size)]) -> Bool {
  every k in 0..@visits.size {
    @covers(@visits[k].stop) or any entry in waiting { entry.1 == k }
  }
}

spec fn Search.has_offers(self, offers: [Visit?]) -> Bool {
  every cell, it in offers {
    if it is some(offer) { offer.stop.cell == cell and has_visit(@visits, offer.stop) }
  }
}

// Each move from this cell has led to a visit, unless there was one as good.
spec fn Search.has_left(self, cell: Cell) -> Bool {
  every move: Move {
    if move.is_natural()
        and @stop_at(cell) is some(stop)
        and stop.after(@waters, move) is some(next) {
      has_visit(@visits, next)
    }
  }
}
