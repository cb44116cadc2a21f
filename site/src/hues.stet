// How each hue looks on a canvas. style.css has the same colors, as `.sight-red` and so on.
import ./optics { Hue }

pub table color_of(hue: Hue) -> Int {
  :red    => 0xff2e5b
  :orange => 0xff8629
  :gold   => 0xffdc38
  :green  => 0x35ec84
  :blue   => 0x33b1ff
  :violet => 0xbb6bff
}
