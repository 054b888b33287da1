test "a mark keeps the newest train that has wanted its object, whichever track is the oldest" {
  for oldest in 0..track_count {
    for own in 0..max_trains {
      for first in 0..max_trains {
        for second in 0..max_trains {
          var mark = with_root(unwanted(track_after(oldest, own)))
          for source in [first, second] { mark = wanted_from(mark, track_after(oldest, source)) }

          newest = max(first, second)
          expect is_wanted(mark) == (newest >= own) and is_leaving(mark) == (newest > own)
          if newest >= own { expect wanted_by(mark) == track_after(oldest, newest) }
          expect track(mark) == track_after(oldest, own)
          expect is_root(mark) and not is_root(without_root(mark))
        }
      }
    }
  }
}

test "no train changes the mark that empty links lead to" {
  expect wanted_from(unchanging, each(0..track_count)) == unchanging
}
