test "a mark keeps the newest train that has wanted its object, whichever track is the oldest" {
  for oldest in 0..track_count {
    for own in 0..max_trains {
      for first in 0..max_trains {
        for second in 0..max_trains {
          var mark = with_root(unwanted(track_after(oldest, own)))
          for source in [first, second] { mark = wanted_from(mark, track_after(oldest, source)) }

          newest = max(first, second)
          expect is_wanted(mark) == (newest >= own) and is_leaving(mark) == (newest > own)
          if newest >= own { expect wanted_by(mark) == track_after(oldest, newest) }
          expect track(mark) == track_after(oldest, own)
          expect is_root(mark) and not is_root(without_root(mark))
        }
      }
    }
  }
}

test "no train changes the mark that empty links lead to" {
  expect wanted_from(unchanging, each(0..track_count)) == unchanging
}

test "a survivor joins the train that wants it, and a root is wanted again" (own: Track) {
  (wanting, newest) = (track_after(own, each(0, 2)), track_after(own, 4))
  mark = wanted_from(unwanted(own), wanting)
  expect after_move(mark, newest) == unwanted(wanting)

  root = after_move(with_root(mark), newest)
  expect is_root(root) and track(root) == newest
  expect is_leaving(root) and wanted_by(root) == track_after(newest, 1)
}
