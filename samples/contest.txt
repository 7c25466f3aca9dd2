# time               hertz    call   signal offset
2026-11-28T14:00:02Z 14025100 K1ABC  24     -0.3
2026-11-28T14:00:03Z 14025000 K1ABC  18.5   12
2026-11-28T14:00:03Z 14025100 K1ABC  31     1.5
2026-11-28T14:00:05Z 14025200 K1ABD  4      -8
2026-11-28T14:00:09Z 14025100 K1ABC  15     0
2026-11-28T14:01:40Z 14025100 K1ABC  22     -0.3
2026-11-28T14:01:41Z 14025000 K1ABC  19     12
2026-11-28T14:01:44Z 14025100 EK1ABC 6.5    3
# The real K1ABD, on another band.
2026-11-28T14:02:10Z 7011000  K1ABD  27     1.5
# Two neighbours with similar calls, who are heard about as often as each other.
2026-11-28T14:03:00Z 21030000 DL5XY  17     0
2026-11-28T14:03:01Z 21030300 DL5XZ  20     0
2026-11-28T14:03:04Z 21030000 DL5XY  12     -8
