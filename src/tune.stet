// The tunes: when each beat falls, and which foot it calls for.
import ./door { Foot }

// `at` is the time since the dance began.
pub data Beat { at: Duration, foot: Foot }

pub fn Beat.distance_from(self, lane_time: Duration) -> Duration {
  claim result == if lane_time < @at { @at - lane_time } else { lane_time - @at }

  max(lane_time - @at, @at - lane_time)
}

// Beats are at least 200 ms apart, so a tap that's less than 100 ms from a faint beat is never as
// near to a free one.
pub data Tune { title: Text, beats: List<Beat>, bar_length: Duration, length: Duration }
  where every i in 0..beats.size {
    every j in 0..i { beats[i].at - beats[j].at >= 200ms }
  }

// The first bar starts this long after the dance does, so that its beats can be seen coming.
pub const lead_in = 3s

// Reads bars such as "H.T.H.T. H.TTH...", in which each character lasts for one `slot`. H is a
// heel, T is a toe and a dot is a rest.
pub fn Tune.from_bars(title: Str, slot: Duration, bars: Str) -> Tune {
  var beats = List<Beat>(), at = lead_in, bar_length = 0s
  for bar in bars.words() {
    bar_length = slot * bar.size
    for mark in bar.chars {
      match mark {
        'H' => beats.push(Beat { at, foot: :heel })
        'T' => beats.push(Beat { at, foot: :toe })
        '.' => {}
        else => panic("a bar has only H, T and dots")
      }

      at += slot
    }
  }

  Tune { title, beats, bar_length, length: at }
}

// These are in order of difficulty.
pub const tunes: List<Tune> = [
  Tune.from_bars("Gleaner's Walk", 300ms, """
    H.T.H.T. H.T.H... H.T.H.T. T.T.H... H.T.T.T. H.T.H... H.T.H.T. H.H.H...
    T.T.H.T. T.T.H... H.T.H.T. H.T.H... H.T.T.T. H.T.H.T. H.TTH.T. H.H.H...
    H.H.H... H.H.H... H.H.H...
    """),
  Tune.from_bars("Cider Press Waltz", 280ms, """
    H.T.T. H.T.T. H.TTT. H..... H.T.T. H.T.H. T.TTT. H..... H.TTT. H.T.T.
    H.TTT. H.H.H. H.T.T. H.TTT. H.T.H. H...T. H.TTT. H.T.T. H.H.H. H.....
    """),
  Tune.from_bars("Mice in the Barley", 260ms, """
    H.TTH.T. H.TTH... H.T.TTH. T.T.H... H.TTH.T. H.TTH.H. T.TTT.T. H.H.H...
    TTH.TTH. T.T.H... TTH.TTH. H.H.H... H.TTH.T. H.T.TTH. H.TTH.TT H.T.H...
    """),
  Tune.from_bars("The Last Sheaf Jig", 230ms, """
    H.TH.T H.TH.. H.TH.T HTTH.. H.TT.T H.TH.. HTTH.T H..H.. T.TH.T T.TH..
    HTTHTT H.TH.. T.TH.T T.TH.. H.TH.T HTTH.. H.TH.T HTTH.T H.TT.T H..H..
    """),
  Tune.from_bars("Thresher's Hornpipe", 230ms, """
    H..TH.T. H..TH... .TTTH.T. H.H.H... H..TH..T H.TTH... T.HT.HT. H.TTH...
    HT.TH.T. HT.TH... .TTTH.TT H..TH.T. T.HT.HT. H..TH... H.TTH.TT H.H.H...
    """),
  Tune.from_bars("Hinges Off Reel", 200ms, """
    H.TTH.TT H.T.H... H.TTH.TT HTT.H... TTH.TTH. T.TTH... H.TTH.T. H.H.H...
    HTTTH.T. HTTTH... T.HTT.H. T.TTH... H.TTH.TT HT.TH.T. TTH.TTH. H.H.H...
    """),
]
