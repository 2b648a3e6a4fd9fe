// Each stop has a color and a letter, which the parcels that are addressed to it share.
import /site/src/rules/harbor { Stop }
import ./color { Color }

pub table hue(stop: Stop) -> Color {
  :albatross   => 0x9ccfff
  :bakery      => 0xff9ec7
  :clock_tower => 0xbba2ff
  :dolly       => 0x5fe3cf
  :inn         => 0xb2e060
  :kittiwake   => 0xffe566
  :lighthouse  => 0xff7468
  :marigold    => 0xffa840
}

pub fn letter(stop: Stop) -> Text { stop.title.first_bytes(1) }

expect Set.of(Stop.all.map(letter)).size == Stop.all.size
