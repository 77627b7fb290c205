// The design of each model in the catalog. Stamps are struck in order.
import ./design { Design, Stamp, Zone }
import ./grid { rim_radius }
import ./spot { Finish }

const lip = Zone { to: rim_radius, slope: (-0.9, 1.6) }

fn dome(to: F64, finish: Finish = :chrome) -> Zone { Zone { to, slope: (0.1, 1.0), finish } }
fn bead(to: F64, finish: Finish = :chrome) -> Zone { Zone { to, slope: (-1.1, 1.1), finish } }
fn bowl(to: F64, finish: Finish = :chrome) -> Zone { Zone { to, slope: (0.1, -0.5), finish } }
fn cone(to: F64, finish: Finish = :chrome) -> Zone { Zone { to, slope: (0.12, 0.42), finish } }

pub fn desert_star(paint: Finish) -> Design {
  Design {
    zones: [
      dome(52.0),
      bead(62.0, :brass),
      cone(204.0, paint),
      bead(214.0),
      bowl(238.0, :satin),
      lip,
    ],
    stamps: [
      Stamp {
        span: (62.0, 232.0),
        width: (0.95, 0.03),
        corner: 3.0,
        height: 11.0,
        bevel: 34.0,
        face: :coated(:chrome),
      },
      Stamp {
        span: (132.0, 192.0),
        width: (0.12, 0.26),
        offset: 0.5,
        bevel: 5.0,
        face: :coated(:chrome),
      },
      Stamp { span: (140.0, 185.0), width: (0.06, 0.19), offset: 0.5, height: -2.0, face: :vent },
      Stamp { span: (219.0, 233.0), widest: 14.0, times: 4, offset: 0.5, face: :coated(:brass) },
    ],
  }
}

pub fn daisy(paint: Finish) -> Design {
  Design {
    zones: [dome(58.0, :brass), bead(68.0), cone(216.0), bowl(238.0, :cream), lip],
    stamps: [
      Stamp {
        span: (74.0, 208.0),
        width: (0.5, 0.62),
        widest: 92.0,
        height: -8.0,
        bevel: 22.0,
        face: :coated(paint),
      },
      Stamp {
        span: (84.0, 176.0),
        width: (0.08, 0.14),
        height: -1.0,
        bevel: 11.0,
        face: :coated(:cream),
      },
      Stamp { span: (178.0, 206.0), widest: 28.0, offset: 0.5, height: -5.0, face: :vent },
      Stamp {
        span: (222.0, 232.0),
        width: (0.6, 0.6),
        times: 3,
        bevel: 5.0,
        height: 3.0,
        face: :coated(paint),
      },
    ],
  }
}

pub fn crosstown(paint: Finish) -> Design {
  Design {
    zones: [
      dome(44.0, paint),
      bead(56.0),
      bowl(138.0, paint),
      bead(148.0),
      cone(236.0, :satin),
      lip,
    ],
    stamps: [
      Stamp {
        span: (168.0, 184.0),
        width: (0.56, 0.56),
        offset: 0.5,
        height: -4.0,
        bevel: 5.0,
        face: :vent,
      },
      Stamp {
        span: (198.0, 216.0),
        width: (0.42, 0.42),
        offset: 0.5,
        height: -4.0,
        bevel: 5.0,
        face: :vent,
      },
      Stamp {
        span: (70.0, 128.0),
        widest: 7.0,
        times: 6,
        height: 3.0,
        bevel: 4.0,
        face: :coated(:cream),
      },
      Stamp {
        span: (54.0, 228.0),
        width: (0.6, 0.1),
        height: 17.0,
        bevel: 26.0,
        corner: 18.0,
        face: :coated(:chrome),
      },
      Stamp { span: (84.0, 206.0), widest: 9.0, height: 14.0, bevel: 4.0, face: :coated(:cherry) },
    ],
  }
}

pub fn jetstream(paint: Finish) -> Design {
  Design {
    zones: [
      dome(62.0),
      cone(80.0, paint),
      bead(90.0),
      cone(222.0, :black),
      bowl(238.0, paint),
      lip,
    ],
    stamps: [
      Stamp {
        span: (88.0, 224.0),
        width: (0.62, 0.52),
        corner: 6.0,
        twist: 0.55,
        height: 11.0,
        bevel: 26.0,
        face: :coated(:chrome),
      },
      Stamp {
        span: (136.0, 216.0),
        width: (0.05, 0.13),
        offset: 0.75,
        twist: 0.32,
        face: :coated(paint),
      },
    ],
  }
}

pub fn party_line(paint: Finish) -> Design {
  Design {
    zones: [
      dome(48.0),
      cone(100.0, :cream),
      bead(112.0),
      cone(228.0, paint),
      bead(238.0, :cream),
      lip,
    ],
    stamps: [
      Stamp { span: (132.0, 212.0), widest: 80.0, height: 6.0, face: :coated(:chrome) },
      Stamp { span: (141.0, 203.0), widest: 62.0, height: -3.0, bevel: 10.0, face: :vent },
      Stamp {
        span: (63.0, 87.0),
        widest: 24.0,
        offset: 0.5,
        height: 8.0,
        bevel: 12.0,
        face: :coated(:chrome),
      },
      Stamp {
        span: (120.0, 220.0),
        width: (0.1, 0.04),
        offset: 0.5,
        height: 3.0,
        bevel: 4.0,
        face: :coated(:cream),
      },
    ],
  }
}

pub fn flipper(paint: Finish) -> Design {
  Design {
    zones: [dome(50.0, :brass), bead(60.0), bowl(176.0, paint), bead(188.0), cone(238.0), lip],
    stamps: [
      Stamp {
        span: (84.0, 166.0),
        width: (0.25, 0.4),
        times: 5,
        twist: 0.25,
        offset: 0.2,
        face: :coated(:brass),
      },
      Stamp {
        span: (197.0, 229.0),
        width: (0.5, 0.5),
        times: 7,
        corner: 5.0,
        height: -3.0,
        bevel: 4.0,
        face: :coated(paint),
      },
      Stamp {
        span: (56.0, 236.0),
        width: (0.6, 0.06),
        twist: 0.55,
        corner: 14.0,
        height: 19.0,
        bevel: 36.0,
        face: :coated(:chrome),
      },
    ],
  }
}

pub fn sunburst(paint: Finish) -> Design {
  Design {
    zones: [
      dome(40.0, :cherry),
      bead(52.0, :brass),
      bead(62.0),
      cone(228.0, paint),
      bead(240.0, :brass),
      lip,
    ],
    stamps: [
      Stamp {
        span: (64.0, 224.0),
        width: (0.8, 0.04),
        corner: 2.0,
        height: 9.0,
        bevel: 20.0,
        face: :coated(:brass),
      },
      Stamp {
        span: (120.0, 188.0),
        width: (0.03, 0.3),
        offset: 0.5,
        corner: 2.0,
        face: :coated(:chrome),
      },
      Stamp {
        span: (193.0, 203.0),
        width: (0.46, 0.46),
        offset: 0.5,
        corner: 2.0,
        face: :coated(:chrome),
      },
      Stamp {
        span: (208.0, 218.0),
        width: (0.64, 0.64),
        offset: 0.5,
        corner: 2.0,
        face: :coated(:cream),
      },
    ],
  }
}

pub fn basket(paint: Finish) -> Design {
  wire = Stamp { span: (70.0, 224.0), widest: 13.0, times: 2, bevel: 6.5, face: :coated(:chrome) }
  Design {
    zones: [
      dome(42.0, paint),
      cone(76.0),
      bowl(150.0, :black),
      cone(218.0, paint),
      bowl(240.0),
      lip,
    ],
    stamps: [
      Stamp { ..wire, twist: 0.6 },
      Stamp { ..wire, twist: -0.6, height: 7.0 },
      Stamp {
        span: (46.0, 112.0),
        width: (0.7, 0.22),
        height: 12.0,
        bevel: 11.0,
        face: :coated(:brass),
      },
      Stamp {
        span: (206.0, 236.0),
        widest: 30.0,
        offset: 0.5,
        height: 10.0,
        bevel: 15.0,
        face: :coated(:brass),
      },
    ],
  }
}

pub fn cyclone(paint: Finish) -> Design {
  Design {
    zones: [dome(46.0), bead(56.0, :brass), cone(230.0, :satin), bead(240.0, paint), lip],
    stamps: [
      Stamp {
        span: (60.0, 222.0),
        width: (0.2, 0.55),
        twist: -1.1,
        corner: 24.0,
        height: -6.0,
        bevel: 12.0,
        face: :coated(paint),
      },
      Stamp {
        span: (60.0, 222.0),
        width: (0.24, 0.1),
        twist: -1.1,
        offset: 0.5,
        height: 7.0,
        bevel: 11.0,
        face: :coated(:chrome),
      },
      Stamp {
        span: (60.0, 210.0),
        width: (0.0, 0.16),
        twist: -1.02,
        height: -1.0,
        face: :coated(:brass),
      },
    ],
  }
}
