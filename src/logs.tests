// Logs and lists that the tests of the commands share.

// Two spots, and no bust.
pub const short_log = """
  2026-11-28T14:00:00Z 14025000 K1ABC 21.5 -0.3
  2026-11-28T14:00:05Z 14025100 K1ABD 4 12

  """

pub const contest: [u8] = embed "../samples/contest.txt"

// At a ratio of 2, this has a bust that's repeated, a bust of that bust, and a tie.
pub const mixed_log = """
  2026-11-28T14:03:00Z 21030000 DL5XZ 17 0
  2026-11-28T14:00:02Z 14025100 K1ABC 24 -0.3
  2026-11-28T14:00:05Z 14025200 K1ABD 4 -8
  2026-11-28T14:00:05Z 14025200 K1ABD 4 -8
  2026-11-28T14:00:03Z 14025000 K1ABC 18.5 12
  2026-11-28T14:01:44Z 14025100 K1AXD 6.5 3
  2026-11-28T14:00:09Z 14025100 K1ABC 15 0
  2026-11-28T14:01:40Z 14025100 K1ABC 22 -0.3
  2026-11-28T14:02:10Z 7011000 K1ABD 27 1.5
  2026-11-28T14:03:01Z 21030300 DL5XY 20 0
  2026-11-28T14:03:02Z 21030100 DL5X 3 0
  2026-11-28T14:03:04Z 21030000 DL5XZ 12 -8
  2026-11-28T14:03:05Z 21030300 DL5XY 19 0

  """

// A list for `mixed_log`, with a comment, a blank line, spaces and a repeat.
pub const known_list = "# real stations\r\n\r\n  k1abd\t\r\nW9XYZ\r\nK1ABD"

// At a ratio of 2, each band has a bust. On the last two, the suggested call is flagged as well.
pub const four_band_log = """
  2026-11-28T14:00:00Z 14025100 K1ABC 24 0
  2026-11-28T14:00:01Z 14025200 K1ABD 4 0
  2026-11-28T14:00:02Z 14025100 K1ABC 15 0
  2026-11-28T14:00:10Z 7011000 W9XYZ 27 0
  2026-11-28T14:00:11Z 7011000 W9XY 6.5 0
  2026-11-28T14:00:12Z 7011100 W9XYZ 21 0
  2026-11-28T14:00:20Z 21030000 DL5XA 3 0
  2026-11-28T14:00:21Z 21030400 DL5XB 7 0
  2026-11-28T14:00:22Z 21030400 DL5XB 8 0
  2026-11-28T14:00:23Z 21030800 DL5XC 20 0
  2026-11-28T14:00:24Z 21030800 DL5XC 19 0
  2026-11-28T14:00:25Z 21030800 DL5XC 22 0
  2026-11-28T14:00:26Z 21030800 DL5XC 18 0
  2026-11-28T14:00:30Z 28020000 OK1RA 5 0
  2026-11-28T14:00:31Z 28020299 OK1RB 12 0
  2026-11-28T14:00:32Z 28020300 OK1RB 9 0
  2026-11-28T14:00:33Z 28020800 OK1RC 25 0
  2026-11-28T14:00:34Z 28020800 OK1RC 26 0
  2026-11-28T14:00:35Z 28020800 OK1RC 23 0
  2026-11-28T14:00:36Z 28020800 OK1RC 30 0

  """

// Files of known calls for `four_band_log`. The last has no calls.
pub fn three_lists() -> List<(Str, [u8])> {
  [("mine", "K1ABD\n"), ("master", "W1AW\nw9xy\n"), ("club", "# nobody yet\n")]
}

pub table LineEnd | characters: Str {
  lf              | "\n"
  cr_lf           | "\r\n"
  cr              | "\r"
}
