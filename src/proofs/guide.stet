// Why a distance around the spool gives the distance along it.
part of lay

// At one angle, two passes are as far into their sweeps as they began apart, give or take turns.
proof fn offsets_differ(gears: Gears, earlier: Int, later: Int, one: Int, other: Int) {
  require 0 <= earlier <= later, one >= 0, other >= 0
  require angle(gears, earlier, one) == angle(gears, later, other)
  claim (one - other).abs() >= distance(gears, earlier, later)
  claim earlier != later or one == other or (one - other).abs() >= gears.spool

  turns = (later * gears.guide + other) / gears.spool
    - later * gears.guide / gears.spool
    - (earlier * gears.guide + one) / gears.spool
    + earlier * gears.guide / gears.spool
  prove other - one == turns * gears.spool + position(gears, earlier) - position(gears, later)
}

// While the guide goes one way, it moves the same distance for each tooth.
proof fn moves_steadily(design: Design, gears: Gears, one: Int, other: Int) {
  require go_the_same_way(gears, one, other)
  claim separation(design, gears, one, other)
    == 4 * (design.width.units - design.line.units) * (one - other).abs()
}

// One of two passes begins at the angle that the other has reached, this many teeth into its sweep.
proof fn passes_meet(gears: Gears, earlier: Int, later: Int) {
  require 0 <= earlier < later

  spec apart = distance(gears, earlier, later)
  claim 0 <= 2 * apart <= gears.guide
  claim angle(gears, earlier, apart) == angle(gears, later, 0)
    or angle(gears, earlier, 0) == angle(gears, later, apart)

  // Either of the two may be the one that begins behind.
  angle_from_start(gears, later, apart)
  angle_from_start(gears, earlier, apart)  // This is for when the earlier one does.
}

proof fn angle_from_start(gears: Gears, pass: Int, teeth: Int) {
  require pass >= 0, 0 <= teeth < gears.spool

  spec reached = position(gears, pass) + teeth
  claim angle(gears, pass, teeth)
    == if reached < gears.spool { reached } else { reached - gears.spool }
}

proof fn is_as_clear(design: Design, gears: Gears, earlier: Int, later: Int, teeth: Int) {
  require not clash(design, gears, earlier, later), teeth >= distance(gears, earlier, later)
  claim 4 * (design.width.units - design.line.units) * teeth
    >= 2 * gears.guide * design.clearance.units
}
