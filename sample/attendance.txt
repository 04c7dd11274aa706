# Who was here each day. All of these names are made up.
2026-10-01 Alder, Birch, Bramble, Clover, Dove, Hazel, Moss, Otter, Pebble, Robin, Rowan, Sorrel, Thistle, Willow, Wren
2026-10-02 Alder, Birch, Bramble, Clover, Dove, Fern (until 12:00), Hazel, Juniper, Maple, Moss, Otter, Pebble, Robin, Rowan, Sorrel, Thistle, Willow, Wren
2026-10-05 Alder, Birch, Bramble, Clover, Dove, Fern (until 12:00), Hazel, Juniper, Lark, Maple, Pebble, Robin, Rowan, Sorrel, Thistle, Willow, Wren
2026-10-06 Birch, Bramble, Dove, Fern (until 12:00), Hazel, Juniper, Lark, Maple, Moss, Otter, Pebble, Robin, Rowan, Sorrel, Thistle, Willow, Wren
2026-10-07 Birch, Bramble, Clover, Dove, Fern (until 12:00), Hazel, Juniper, Moss, Otter, Pebble, Robin, Rowan, Sorrel, Thistle, Willow, Wren
2026-10-08 Alder, Birch, Bramble, Clover, Dove, Fern (until 12:00), Hazel, Juniper, Maple, Moss, Otter, Pebble, Robin, Rowan, Sorrel, Thistle, Willow, Wren
2026-10-09 Alder, Birch, Bramble, Clover, Dove, Fern (until 12:00), Hazel, Juniper, Maple, Moss, Otter, Pebble, Robin, Rowan, Sorrel, Thistle, Willow, Wren
2026-10-12 Alder, Birch, Bramble, Dove, Fern (until 12:00), Hazel, Juniper, Lark, Maple, Moss, Otter, Pebble, Robin, Rowan, Sorrel, Thistle, Willow
2026-10-13 Alder, Birch, Bramble, Clover, Dove, Fern (until 12:00), Hazel, Juniper, Lark, Maple, Pebble, Robin, Rowan, Sorrel, Thistle, Willow, Wren
2026-10-14 Alder, Birch, Bramble, Fern (until 12:00), Hazel, Juniper, Maple, Moss, Otter, Pebble, Robin, Rowan, Sorrel, Thistle, Willow, Wren
2026-10-15 Alder, Birch, Clover, Dove, Fern (until 12:00), Juniper, Maple, Moss, Otter, Pebble, Robin, Rowan, Sorrel, Thistle, Willow, Wren
2026-10-16 Alder, Birch, Bramble, Clover, Dove, Fern (until 12:00), Hazel, Maple, Moss, Otter, Pebble, Rowan, Sorrel, Thistle, Willow, Wren
2026-10-19 Alder, Birch, Bramble, Clover, Hazel, Juniper, Lark, Maple, Moss, Otter, Pebble, Robin, Rowan, Sorrel, Thistle, Willow, Wren
2026-10-20 Alder, Birch, Bramble, Clover, Dove, Fern (until 12:00), Hazel, Juniper, Lark, Maple, Moss, Otter, Pebble, Robin, Rowan, Sorrel, Thistle, Willow, Wren
2026-10-21 Alder, Birch, Bramble, Clover, Dove, Fern (until 12:00), Hazel, Juniper, Maple, Moss, Otter, Pebble, Robin, Rowan, Sorrel, Thistle, Willow, Wren
2026-10-22 Alder, Birch, Bramble, Clover, Dove, Fern (until 12:00), Hazel, Juniper, Maple, Moss, Otter, Pebble, Robin, Rowan, Sorrel, Thistle, Willow, Wren
2026-10-23 Alder, Birch, Bramble, Clover, Dove, Fern (until 12:00), Hazel, Juniper, Maple, Moss, Otter, Pebble, Robin, Rowan, Sorrel, Thistle, Willow, Wren
2026-10-26 Alder, Birch, Bramble, Clover, Dove, Fern (until 12:00), Hazel, Juniper, Lark, Maple, Moss, Otter, Pebble, Rowan, Sorrel, Thistle, Wren
2026-10-27 Alder, Birch, Bramble, Clover, Dove, Fern (until 12:00), Hazel, Juniper, Lark, Pebble, Robin, Rowan, Sorrel, Thistle, Willow, Wren
2026-10-28 Birch, Bramble, Clover, Dove, Hazel, Juniper, Maple, Moss, Otter, Pebble, Robin, Rowan, Sorrel, Thistle, Willow, Wren
2026-10-29 Alder, Birch, Bramble, Clover, Dove, Fern (until 12:00), Hazel, Juniper, Maple, Otter, Pebble, Rowan, Sorrel, Thistle, Willow, Wren
2026-10-30 Alder, Birch, Bramble, Clover, Dove, Fern (until 12:00), Hazel, Juniper, Maple, Moss, Otter, Pebble, Rowan, Sorrel, Thistle, Willow, Wren
2026-11-02 Acorn, Alder, Bramble, Clover, Dove, Fern (until 12:00), Juniper, Maple, Moss, Otter, Pebble, Robin, Rowan, Sorrel, Thistle, Willow, Wren
2026-11-03 Acorn, Alder, Birch, Dove, Fern (until 12:00), Hazel, Juniper, Lark, Maple, Moss, Otter, Pebble, Robin, Rowan, Thistle, Willow, Wren
2026-11-04 Acorn, Alder, Birch, Bramble, Clover, Dove, Fern (until 12:00), Hazel, Juniper, Maple, Moss, Otter, Pebble, Robin, Rowan, Thistle, Willow, Wren
2026-11-05 Acorn, Alder, Bramble, Clover, Dove, Fern (until 12:00), Juniper, Maple, Moss, Otter, Pebble, Robin, Rowan, Thistle, Willow, Wren
2026-11-06 Acorn, Alder, Birch, Bramble, Clover, Dove, Fern (until 12:00), Hazel, Juniper, Maple, Moss, Otter, Pebble, Robin, Rowan, Thistle, Willow, Wren
2026-11-09 Alder, Birch, Bramble, Clover, Dove, Fern (until 12:00), Hazel, Juniper, Lark, Maple, Moss, Otter, Pebble, Robin, Rowan, Thistle, Willow, Wren
2026-11-10 Acorn, Alder, Birch, Bramble, Clover, Dove, Fern (until 12:00), Hazel, Juniper, Lark, Maple, Moss, Otter, Pebble, Robin, Rowan, Thistle, Willow, Wren
2026-11-11 Acorn, Alder, Birch, Clover, Dove, Fern (until 12:00), Hazel, Juniper, Maple, Moss, Otter, Pebble, Robin, Thistle, Willow, Wren
2026-11-12 Acorn, Alder, Birch, Bramble, Clover, Dove, Fern (until 12:00), Hazel, Juniper, Maple, Moss, Otter, Pebble, Robin, Rowan, Willow, Wren
2026-11-13 Alder, Bramble, Clover, Dove, Fern (until 12:00), Hazel, Juniper, Maple, Moss, Otter, Robin, Rowan, Thistle, Willow, Wren
2026-11-16 Acorn, Alder, Birch, Bramble, Clover, Dove, Fern (until 12:00), Hazel, Juniper, Lark, Maple, Moss, Otter, Pebble, Robin, Rowan, Thistle, Willow, Wren
2026-11-17 Acorn, Alder, Birch, Bramble, Clover, Dove, Fern (until 12:00), Hazel, Juniper, Lark, Moss, Otter, Pebble, Robin, Rowan, Willow, Wren
2026-11-18 Acorn, Alder, Birch, Bramble, Clover, Dove, Fern (until 12:00), Hazel, Juniper, Maple, Moss, Otter, Pebble, Robin, Rowan, Thistle, Willow, Wren
2026-11-19 Acorn, Alder, Bramble, Clover, Dove, Fern (until 12:00), Hazel, Juniper, Maple, Moss, Otter, Robin, Rowan, Thistle, Willow, Wren
2026-11-20 Acorn, Alder, Birch, Bramble, Clover, Dove, Fern (until 12:00), Hazel, Juniper, Maple, Moss, Otter, Pebble, Robin, Rowan, Thistle, Willow, Wren
2026-11-23 Acorn, Alder, Birch, Bramble, Clover, Dove, Fern (until 12:00), Juniper, Lark, Maple, Otter, Pebble, Robin, Rowan, Thistle, Willow
2026-11-24 Acorn, Birch, Clover, Dove, Fern (until 12:00), Hazel, Juniper, Lark, Maple, Moss, Otter, Pebble, Robin, Rowan, Thistle, Willow, Wren
2026-11-25 Alder, Birch, Bramble, Clover, Dove, Fern (until 12:00), Hazel, Juniper, Maple, Moss, Otter, Robin, Rowan, Thistle, Wren
2026-11-26 Acorn, Alder, Birch, Bramble, Clover, Dove, Fern (until 12:00), Hazel, Juniper, Maple, Moss, Pebble, Robin, Rowan, Thistle, Willow, Wren
2026-11-27 Acorn, Alder, Birch, Bramble, Clover, Dove, Fern (until 12:00), Hazel, Juniper, Maple, Moss, Otter, Pebble, Robin, Rowan, Thistle, Willow, Wren
2026-11-30 Alder, Birch, Bramble, Clover, Dove, Fern (until 12:00), Hazel, Juniper, Lark, Maple, Moss, Otter, Pebble, Robin, Rowan, Thistle, Willow, Wren
