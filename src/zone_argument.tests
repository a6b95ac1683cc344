fn mins(arguments: [Str]) -> List<Pages> {
  to_zones(arguments.map(text => ZoneArgument.read(text) else panic("it's valid")))
    .map(zone => zone.min)
}

test "a zone has a name, a size and perhaps a min" {
  expect ZoneArgument.read("0/DMA32=500") == ZoneArgument { name: "0/DMA32", size: 500, min: none }
  expect ZoneArgument.read("a=500:500") == ZoneArgument { name: "a", size: 500, min: 500 }
  text = each("a=1", "a=1099511627776:0")
  expect ZoneArgument.read(text)?.text() == text
}

test "any zone reads back as it was written" (zone: Zone, has_min: Bool) {
  name = "node0/Normal".repeat(each(1, 30))
  argument = ZoneArgument { name, size: zone.size, min: if has_min { zone.min } else { none } }
  expect ZoneArgument.read(argument.text()) == argument
}

test "a zone that couldn't exist, or be named in a trace, is refused" {
  expect ZoneArgument.read(each("a", "a=", "a=0", "a=-1", "a=4G", "a=1099511627777")) is none
  expect ZoneArgument.read(each("a=5:", "a=5:6", "a=5:1:1", "=5", "a b=5", "#a=5")) is none
}

// The kernel's own comment lists 16384k for 16384MB, and 4096k for 1024MB.
test "the default reserve is the kernel's, shared by size" {
  expect mins(["a=4194304"]) == [4096]
  expect mins(["a=65536", "b=196608"]) == [256, 768]
  expect mins(["a=65536:7", "b=196608"]) == [7, 768]
  expect mins(["a=16384", "b=49152", "c=65536", "d=131072"]) == [64, 192, 256, 512]
  expect mins(["a=100"]) == [32] and mins(["a=5"]) == [5]
  expect mins(["a=1099511627776"]) == [65_536]
}
