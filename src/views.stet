// What clients are shown.
import format { Flat }
import json { Json }
import ./shelf { Shelf, ShelfNumber }

data ShelfView { number: ShelfNumber, shelf: Flat<Shelf> }

pub data PlanView { shelves: List<ShelfView> }
pub PlanView is Json

pub fn of_plan(shelves: Map<ShelfNumber, Shelf>) -> PlanView {
  PlanView { shelves: shelves.map((number, shelf) => ShelfView { number, shelf: Flat(shelf) }) }
}
