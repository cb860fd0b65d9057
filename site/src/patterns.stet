// Gates to start from.
import ./gate { Gate }
import ./notation

pub table Pattern | title: Str    | code: Str {
  leaky_latch     | "Leaky Latch" | "xxx000xxx-x0ppccccx-0ppccaccx-0ppaaaacx-0pwwwwaax-0ooowwwax-x00owwwax-xxxx0xxxx-powac"
}

pub fn Pattern.gate(self) -> Gate { notation.read(@code) else panic("a pattern is miswritten") }
