// Data folders that were written by the last build whose amendments had just one change. Its table
// was "3: 5.1", and it accepted these:
//
//     CREATE aurora 4 2 2 60000 1-2=5
//     AMEND aurora ann 1 0 ADD A 1-1-1 30000 3
//     AMEND aurora ann 2 1 ADD B 1-1-2 9000 none
//     AMEND aurora bob 7 2 MOVE A 4-1-1
//     AMEND aurora bob 8 3 WEIGHT B 41000
//     AMEND aurora cat 1 4 CLASS B 5.1
import codec

// The contents of state_machine.0 and state_machine.1.
pub fn after_shutdown() -> List<List<u8>> { [decode(unused), decode(snapshot)] }
pub fn after_crash() -> List<List<u8>> { [decode(log), decode(unused)] }

fn decode(lines: Str) -> List<u8> {
  codec.from_base64(lines.replace("\n", "")) else panic("not base64")
}

const unused = """
  Ci0tLS0tLS0tLS0tLS0tLS0tLS0tLS0tLS0tLS0tLS0tLS0tLS0tLS0tLS0tLS0tLS0tLS0tLS0tLS0tLS0tCg==
  """

const snapshot = """
  CgoKCgoKCgoKCgoKCgoKCgoKCgoKCgoKCgoKCgoKCgoKCgoKCgoKCgoKCgoKCjMwODIyNjMwMTIgIzIgMzczCgoyOTYyMjIz
  NDI3IDAgUsPmf0ZhdXJvcmGFWUpXTK5hO26vmRlg6gQCYoJYA3VZAQIFAoH8vmFiwAX+wNauwiYuRmF1cm9yYYXPMNhddmsg
  cwSpQ2FubkFBAcFNKYPkN368Gc6CrgFY6YJYA3VZAQEBwAX+GTB1AMImLkZhdXJvcmGFzzDYXXZrIHMEqUNhbm5BQgLBTSmD
  5Dd+vBnOgq4BWOmCWAN1WQEBAsAbRxkoIwHCJi5GYXVyb3Jhhc8w2F12ayBzBKlDYm9iQUEHwV8Ygq4BWOmCWAN1WQQBAQLC
  Ji5GYXVyb3Jhhc8w2F12ayBzBKlDYm9iQUIIwVPiGSigA8ImLkZhdXJvcmGFzzDYXXZrIHMEqUNjYXRBQgHBEk3A1q4ECgoy
  MTg0MjEzNDk2IDEgCg==
  """

// The zeros at the file's end are left out.
const log = """
  CjIxODQyMTM0OTYgMSAKCjM0NjU1MjY1NDkgMTUgUgoKMjU1Mzk4NzM0NyAzMiBUYnVpbGRxs4H+ennI+goKMTUyNDU3MjU1
  MCAzMiBDw+Z/RmF1cm9yYYVZSldMrmE7bq+ZGWDqBAJiglgDdVkBAgUCgfy+YWLABf7A1q4KCjU3NjE2NjU0MiAxMjYgQ8Im
  LkZhdXJvcmGFzzDYXXZrIHMEqUNhbm5BQQHBTSmD5Dd+vBnOgq4BWOmCWAN1WQEBAcAF/hkwdQAKCjE4OTUwODgxOCAyMDEg
  Q8ImLkZhdXJvcmGFzzDYXXZrIHMEqUNhbm5BQgLBTSmD5Dd+vBnOgq4BWOmCWAN1WQEBAsAbRxkoIwEKCjM3Mjc2Nzg2MTgg
  Mjc2IEPCJi5GYXVyb3Jhhc8w2F12ayBzBKlDYm9iQUEHwV8Ygq4BWOmCWAN1WQQBAQIKCjIyNjc1NTk2ODUgMzM5IEPCJi5G
  YXVyb3Jhhc8w2F12ayBzBKlDYm9iQUIIwVPiGSigAwoKNDA5MzEwMjMxOSAzOTIgQ8ImLkZhdXJvcmGFzzDYXXZrIHMEqUNj
  YXRBQgHBEk3A1q4ECg==
  """

// These were written by the last build that had no LIMIT. It had the same table, and accepted:
//
//     CREATE aurora 4 2 2 60000 1-2=5
//     AMEND aurora ann 1 0 ADD A 1-1-1 30000 3 + ADD B 1-1-2 28000 none
//     AMEND aurora bob 7 1 REMOVE A + MOVE B 1-1-1
pub fn restowed_after_shutdown() -> List<List<u8>> { [decode(unused), decode(restowed_snapshot)] }
pub fn restowed_after_crash() -> List<List<u8>> { [decode(restowed_log), decode(unused)] }

const restowed_snapshot = """
  CgoKCgoKCgoKCgoKCgoKCgoKCgoKCgoKCgoKCgoKCgoKCgoKCgoKCgoKCgoKCjMyMzA0MzMwMTYgIzIgMjk1CgoxMTg4ODc2
  MDMxIDAgUsPmf0ZhdXJvcmGFWUpXTK5hO26vmRlg6gQCYoJYA3VZAQIFAoH8vmFiwAX+wNauwiYuRmF1cm9yYYUAAM8wdmsB
  nQSpAkNhbm4BogLYXSBzQUHBTSmD5Dd+vBnOgq4BWOmCWAN1WQEBAcAF/hkwdUFCwU0pg+Q3frwZzoKuAVjpglgDdVkBAQLA
  G0cZYG0AwiYuRmF1cm9yYYUAAM8wdmsBnQSpAkNib2IHogLYXSBzQUHAb85BQsFfGIKuAVjpglgDdVkBAQEBCgoyMTg0MjEz
  NDk2IDEgCg==
  """

const restowed_log = """
  CjIxODQyMTM0OTYgMSAKCjM0NjU1MjY1NDkgMTUgUgoKMjI0MTk4NDAzIDMyIFRidWlsZIpLyBvw5UsiCgoxNTI0NTcyNTUw
  IDMyIEPD5n9GYXVyb3JhhVlKV0yuYTtur5kZYOoEAmKCWAN1WQECBQKB/L5hYsAF/sDWrgoKMjQwOTUyMDY2IDEyNSBDwiYu
  RmF1cm9yYYUAAM8wdmsBnQSpAkNhbm4BogLYXSBzQUHBTSmD5Dd+vBnOgq4BWOmCWAN1WQEBAcAF/hkwdUFCwU0pg+Q3frwZ
  zoKuAVjpglgDdVkBAQLAG0cZYG0ACgo4MjYzODk4MDggMjM4IEPCJi5GYXVyb3JhhQAAzzB2awGdBKkCQ2JvYgeiAthdIHNB
  QcBvzkFCwV8Ygq4BWOmCWAN1WQEBAQEK
  """

// These were written by a build whose LIMIT could give `was`. It had the same table, and
// accepted:
//
//     CREATE aurora 4 2 2 60000 1-2=5
//     LIMIT aurora 1-1 70000
//     AMEND aurora ann 1 0 ADD A 1-1-1 65000 3
//     LIMIT aurora 1-2 9 5
//     LIMIT aurora 1-1 65000 70000
pub fn limited_after_shutdown() -> List<List<u8>> { [decode(unused), decode(limited_snapshot)] }
pub fn limited_after_crash() -> List<List<u8>> { [decode(limited_log), decode(unused)] }

const limited_snapshot = """
  CgoKCgoKCgoKCgoKCgoKCgoKCgoKCgoKCgoKCgoKCgoKCgoKCgoKCgoKCgoKCgo4ODMyNjM0NzMgIzIgMjY2CgoyMDkxNTkx
  MjE1IDAgUsPmf0ZhdXJvcmGFWUpXTK5hO26vmRlg6gQCYoJYA3VZAQIFAoH8vmFiwAX+wNauw+7rRmF1cm9yYYJYA3VZAQEa
  cBEBwiYuRmF1cm9yYYUAAM8wdmsBnQSpAkNhbm4BoQLYXSBzQUHBTSmD5Dd+vBnOgq4BWOmCWAN1WQEBAcAF/hno/QDD7utG
  YXVyb3JhglgDdVkBAgnD7utGYXVyb3JhglgDdVkBARno/QoKMjE4NDIxMzQ5NiAxIAo=
  """

const limited_log = """
  CjIxODQyMTM0OTYgMSAKCjM0NjU1MjY1NDkgMTUgUgoKNTIyNzE5MjQ4IDMyIFRidWlsZLVhcZvbG+BRCgoxNTI0NTcyNTUw
  IDMyIEPD5n9GYXVyb3JhhVlKV0yuYTtur5kZYOoEAmKCWAN1WQECBQKB/L5hYsAF/sDWrgoKMTE2MDYzNzAyNSAxMjUgQ8Pu
  60ZhdXJvcmGCWAN1WQEBGnARAQoKNTUwMTkyNDA1IDE2NCBDwiYuRmF1cm9yYYUAAM8wdmsBnQSpAkNhbm4BoQLYXSBzQUHB
  TSmD5Dd+vBnOgq4BWOmCWAN1WQEBAcAF/hno/QAKCjM1MzAwNTIwMDEgMjQ2IEPEyeRGYXVyb3JhglgDdVkBAgkFCgo1NzQz
  MjA4OTcgMjgzIEPEyeRGYXVyb3JhglgDdVkBARno/RpwEQEK
  """
