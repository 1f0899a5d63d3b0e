// Each piece's centre has to be over the base of every planter that carries it.
import server/scenarios
import /src/planter { Planter }
import /src/samples { a_pot, a_tray, at, inside, on }
import ./helpers { Pedestal, add, correct, expect_refused, move, place, stand, with_pedestal }

with scenarios

test "a piece can't be placed, moved or remeasured to beyond the base of a planter that carries it" {
  with_pedestal(Pedestal { ann, foot, cap, tray } => {
    pot = stand(ann, a_pot, inside(tray, 60, 80))
    before = ann.get("/plan").body
    expect_refused(place(ann, pot, 2, inside(tray, 101, 0)), "would_tip", [pot, foot])
    expect_refused(correct(ann, foot, 2, "base_mm", 199), "would_tip", [pot, foot])
    expect ann.get("/plan").body == before

    expect move(ann, tray, at(1, 1_500, 1_000)) == "ok"
    expect move(ann, pot, inside(tray, 101, 0)) == "ok"
    expect move(ann, tray, on(cap, :base_to_base)) == "would_tip"
  })
}

test "the reply names the first piece that would tip, and the lowest planter that it's beyond" {
  with_pedestal(Pedestal { ann, foot, cap, tray } => {
    // The cap is upside down, and still counts by its base.
    expect correct(ann, tray, 2, "base_mm", 180).status() == 200
    expect correct(ann, cap, 2, "base_mm", 170).status() == 200
    expect correct(ann, tray, 3, "height_mm", 11).status() == 200
    pot = stand(ann, a_pot, inside(tray, 0, -85))
    _ = stand(ann, a_pot, on(pot, :rim_to_rim))
    expect_refused(place(ann, pot, 2, inside(tray, 0, -86)), "would_tip", [pot, cap])
    expect_refused(place(ann, pot, 2, inside(tray, 0, -101)), "would_tip", [pot, foot])

    // A piece further back goes in first, though it was added later.
    expect move(ann, pot, inside(tray, 0, 80)) == "ok"
    back = stand(ann, a_pot, inside(tray, 0, -80))
    expect_refused(correct(ann, foot, 2, "base_mm", 159), "would_tip", [back, foot])
  })
}

test "an edit that would tip a stack, and breaks another rule too, gets that rule's reason" {
  with_pedestal(Pedestal { ann, tray, .. } => {
    _ = stand(ann, a_tray, on(tray, :rim_to_rim))
    for (planter, reason) in [
      (a_pot, "would_tip"),
      (Planter { ..a_pot, weight_g: 60_000 }, "overloaded"),
      (Planter { ..a_pot, height_mm: 176 }, "too_close"),
      (Planter { ..a_pot, height_mm: 181 }, "collision"),
      (Planter { ..a_pot, base_mm: 150, rim_mm: 300 }, "does_not_fit"),
    ] {
      expect move(ann, add(ann, planter), inside(tray, 101, 0)) == reason
    }
  })
}
