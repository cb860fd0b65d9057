// Gates to start from. The first has a shortcut to fix, and the rest are sound.
import ./gate { Gate }
import ./notation

pub table Pattern | title: Str {
  leaky_latch     | "Leaky Latch"
  wicket          | "Wicket"
  cottage         | "Cottage"
  orchard         | "Orchard"
  kissing_gate    | "Kissing Gate"
  old_rectory     | "Old Rectory"
}

pub table code_of(pattern: Pattern) -> Str {
  :leaky_latch  => "xx000xxx-xwwoo00x-xwwooocx-xw0occcx-xw0bbbcx-xppbbccx-xpppcccx-xxx0xxxx-owbpc"
  :wicket       => "xxxxxx-x0ww0x-0wwc00-0bcccx-xbbb0x-xxxxxx-wbc"
  :cottage      => "xx00xxx-x0ppeex-0ppeeex-0ppoeox-0llooox-x0lloox-xxxxxxx-lpeo"
  :orchard      => "xxxxxxxxx-x0ppccccx-0ppccbccx-0ppbbbbcx-0pwwwwbbx-0ooowwwbx-x00owwwbx-xxxx0xxxx-powbc"
  :kissing_gate => "xx000x0x-xccbbbox-xccwwbox-xcwww0ox-xccc00ox-xpppooox-x0pp0oox-xxx00xxx-bwcpo"
  :old_rectory  => "xxxxxxx0xx-xwwwwww00x-xww0bweeex-xp0bbbecex-0ppocbccex-0poocccccx-0ooo00000x-xxxxxxxxxx-opbcew"
}

pub fn Pattern.gate(self) -> Gate {
  notation.read(code_of(self)) else panic("a pattern is miswritten")
}
