import ./arrival { half_dressed }
import ./diary { Step }
import ./life { Life }

fn page_after(steps: [Step]) -> AlbumPage {
  var diary = Diary()
  for step in steps { diary.add(step) }
  AlbumPage { date: time.date(Clock.now()), sitting: Sitting { diary, playing: none } }
}

test "numbers go on from the highest that was ever used, and the newest page comes first" {
  var used = Map<Int, AlbumPage?>()
  for number in [10, 2, 9] { used[number] = page_after([]) }
  used[11] = none
  var album = Album(used)
  expect album.add(page_after([])) == 12 and album.newest_first() == [12, 10, 9, 2]
  expect album.add(page_after([]), taken: 20) == 21 and album.add(page_after([]), taken: 5) == 22
}

test "a page is relived by way of just those that its own diary goes on from" {
  (socks, scarf) = (Step.put_on(:socks, :goat), Step.put_on(:scarf, :goat))
  var album = Album(Map())
  diaries: List<List<Step>> = [[socks], [socks, scarf], [scarf], [], [scarf, socks]]
  for steps in diaries { _ = album.add(page_after(steps)) }
  ways = [1, 2, 3, 4, 5].map(n => album.leading_up_to(n))
  expect ways.map(way => way.map(found => found.0)) == [[4, 1], [4, 1, 2], [4, 3], [4], [4, 3, 5]]
  expect ways.map(way => {
    var life = Life(half_dressed())
    for (_, diary) in way { life = life.relive(diary) }
    life.family.outfit(:goat)
  }) == [[:socks], [:socks, :scarf], [:scarf], [], [:scarf, :socks]]
}
