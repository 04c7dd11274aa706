# Each line is one look around, with a slash between one game and the next.
2026-10-01 9:45 Thistle, Willow / Moss, Clover / Bramble, Robin / Otter, Pebble / Alder, Birch, Dove / Hazel / Rowan / Sorrel
2026-10-01 13:30 Bramble, Robin / Otter, Pebble / Alder, Birch, Clover, Dove / Hazel / Moss / Rowan / Sorrel
2026-10-02 9:45 Bramble, Robin, Pebble / Juniper, Maple / Thistle, Willow / Alder, Birch, Clover / Dove, Fern, Hazel, Otter / Moss / Rowan / Sorrel
2026-10-02 13:30 Thistle, Willow / Maple, Otter, Pebble / Robin, Rowan, Birch / Alder, Clover, Dove / Bramble, Moss / Juniper
2026-10-05 9:45 Juniper, Lark / Maple, Pebble / Bramble, Robin / Dove, Fern, Hazel / Thistle, Willow, Birch, Sorrel
2026-10-05 13:30 Maple, Pebble / Alder, Birch, Clover, Dove, Sorrel / Bramble, Robin / Thistle, Willow / Juniper
2026-10-06 9:45 Juniper, Lark, Maple, Rowan / Otter, Pebble, Moss / Dove, Fern, Hazel / Bramble / Sorrel / Thistle
2026-10-06 13:30 Bramble, Robin / Dove, Hazel / Thistle, Willow / Juniper, Lark, Maple / Otter, Pebble / Rowan
2026-10-07 9:45 Thistle, Willow / Moss, Clover, Bramble / Dove, Fern, Hazel / Birch / Juniper / Robin / Rowan / Sorrel
2026-10-07 13:30 Robin, Rowan, Hazel, Juniper, Moss / Thistle, Willow / Birch, Clover, Dove / Bramble / Otter, Wren / Pebble / Sorrel
2026-10-08 9:45 Maple, Otter / Bramble, Robin / Dove, Fern, Hazel / Thistle, Willow, Birch / Moss, Clover / Juniper / Pebble / Rowan / Sorrel
2026-10-08 13:30 Moss, Clover, Pebble / Thistle, Willow / Juniper, Maple / Robin, Rowan / Alder, Birch, Dove, Sorrel / Bramble
2026-10-09 9:45 Thistle, Willow / Bramble, Robin / Dove, Fern, Hazel, Otter / Alder, Birch, Clover / Maple / Moss / Pebble / Sorrel
2026-10-09 13:30 Alder, Birch, Clover, Dove, Juniper / Maple, Otter, Pebble / Robin, Rowan / Thistle, Willow / Bramble / Sorrel
2026-10-12 9:45 Juniper, Lark, Maple, Moss / Fern, Hazel / Alder, Birch, Dove, Sorrel / Robin, Rowan / Bramble, Thistle, Willow / Otter
2026-10-12 13:30 Robin, Rowan / Thistle, Willow, Alder, Birch / Maple, Otter, Pebble / Dove, Hazel / Juniper, Lark, Sorrel / Bramble
2026-10-13 9:45 Robin, Rowan, Fern / Thistle, Willow, Lark / Maple, Pebble / Alder, Birch, Clover, Dove / Hazel
2026-10-13 13:30 Robin, Rowan / Alder, Birch, Clover, Dove, Juniper / Lark, Maple / Bramble / Hazel / Pebble / Sorrel / Thistle
2026-10-14 9:45 Bramble, Robin, Moss, Rowan / Maple, Otter, Pebble, Alder, Fern, Juniper / Thistle
2026-10-14 13:30 Maple, Otter, Pebble, Alder, Juniper / Bramble, Robin / Thistle, Willow / Hazel / Moss / Rowan / Sorrel
2026-10-15 9:45 Thistle, Willow / Maple, Otter, Pebble, Moss / Dove, Fern / Alder, Sorrel / Clover / Robin / Rowan
2026-10-15 13:30 Moss, Clover / Juniper, Maple / Thistle, Willow / Robin, Rowan / Alder, Birch, Dove, Sorrel / Otter, Pebble
2026-10-16 9:45 Alder, Clover, Dove / Fern, Hazel, Birch, Moss / Thistle, Willow, Maple / Bramble / Otter / Pebble / Rowan / Sorrel
2026-10-16 13:30 Maple, Otter, Pebble / Thistle, Willow, Moss / Dove, Hazel / Rowan / Sorrel
2026-10-19 9:45 Alder, Birch, Clover, Rowan / Maple, Otter, Pebble / Thistle, Willow / Juniper, Lark / Bramble / Hazel / Moss / Robin
2026-10-19 13:30 Moss, Clover, Pebble / Lark, Maple, Hazel / Robin, Rowan, Bramble / Thistle
2026-10-20 9:45 Maple, Otter, Pebble / Alder, Birch, Clover, Dove, Moss / Juniper, Lark, Fern / Bramble, Robin / Hazel / Rowan / Sorrel / Thistle / Willow
2026-10-20 13:30 Moss, Clover / Alder, Birch, Dove / Maple, Otter, Pebble / Bramble, Robin, Willow / Juniper, Lark / Hazel / Sorrel / Thistle
2026-10-21 9:45 Moss, Clover / Juniper, Maple / Thistle, Willow / Alder, Birch, Dove / Robin, Rowan / Otter, Pebble / Fern
2026-10-21 13:30 Alder, Birch, Clover, Dove / Juniper, Maple / Thistle, Willow / Robin, Rowan / Hazel, Moss / Pebble / Sorrel
2026-10-22 9:45 Maple, Otter, Pebble / Bramble, Robin / Moss, Clover / Dove, Fern, Hazel, Birch / Alder, Willow / Rowan / Sorrel / Thistle
2026-10-22 13:30 Juniper, Maple / Alder, Birch, Clover, Dove / Bramble, Robin / Otter, Pebble / Hazel / Rowan / Sorrel
2026-10-23 9:45 Alder, Birch, Clover, Dove / Maple, Pebble, Sorrel / Thistle, Willow / Bramble, Robin / Fern, Hazel / Juniper / Moss
2026-10-23 13:30 Bramble, Robin / Thistle, Willow / Dove, Hazel, Rowan / Alder, Birch, Clover, Moss / Juniper / Otter / Pebble / Sorrel
2026-10-26 9:45 Dove, Fern, Hazel / Juniper, Lark, Maple / Alder, Birch, Clover / Otter, Pebble / Bramble / Moss / Rowan / Sorrel / Thistle / Wren
2026-10-26 13:30 Juniper, Maple, Dove / Otter, Pebble / Alder, Birch, Clover / Hazel / Lark / Moss / Thistle
2026-10-27 9:45 Thistle, Willow / Bramble, Robin / Dove, Fern / Birch / Clover / Hazel / Lark / Pebble / Rowan
2026-10-27 13:30 Dove, Hazel / Alder, Birch, Clover / Thistle, Willow, Sorrel / Robin, Rowan, Lark / Juniper / Pebble
2026-10-28 9:45 Robin, Rowan, Birch, Hazel / Moss, Clover / Maple, Otter, Pebble / Dove / Juniper / Thistle
2026-10-28 13:30 Bramble, Robin / Juniper, Maple, Moss, Sorrel / Otter, Pebble / Dove, Hazel / Birch / Rowan / Thistle / Willow
2026-10-29 9:45 Thistle, Willow / Juniper, Maple / Dove, Fern, Hazel / Otter, Pebble / Alder, Birch, Clover, Rowan / Bramble, Sorrel
2026-10-29 13:30 Maple, Otter, Pebble / Dove, Hazel, Willow / Alder, Birch, Clover / Juniper, Sorrel / Rowan, Thistle
2026-10-30 9:45 Dove, Fern, Hazel, Moss / Alder, Birch, Clover / Maple, Otter, Pebble / Bramble / Sorrel / Thistle / Willow
2026-10-30 13:30 Maple, Otter, Birch / Thistle, Willow, Pebble / Moss, Clover / Dove, Hazel / Bramble, Juniper, Rowan / Sorrel
2026-11-02 9:45 Bramble, Robin / Maple, Otter, Pebble / Thistle, Willow / Alder / Clover, Fern, Sorrel / Dove
2026-11-02 13:30 Maple, Otter, Pebble / Thistle, Willow, Juniper / Robin, Rowan / Alder, Clover, Dove / Acorn / Moss / Sorrel
2026-11-03 9:45 Alder, Birch, Dove / Juniper, Lark, Maple / Otter, Pebble / Thistle, Willow / Fern, Hazel / Acorn / Moss / Robin
2026-11-03 13:30 Dove, Hazel / Thistle, Willow, Moss / Juniper, Lark, Maple / Otter, Pebble / Acorn / Alder / Rowan
2026-11-04 9:45 Juniper, Maple / Robin, Rowan, Thistle / Dove, Fern, Hazel / Otter, Pebble / Alder / Birch / Bramble / Moss / Willow
2026-11-04 13:30 Bramble, Robin / Rowan, Thistle / Alder, Birch, Clover, Dove / Hazel, Juniper / Acorn, Otter / Maple / Moss / Pebble / Willow
2026-11-05 9:45 Robin, Rowan, Thistle / Dove, Fern / Acorn, Otter / Juniper, Maple / Clover / Moss / Willow
2026-11-05 13:30 Bramble, Robin / Juniper, Maple / Thistle, Willow / Otter, Pebble / Acorn / Clover / Dove / Rowan
2026-11-06 9:45 Juniper, Maple / Bramble, Robin / Acorn, Otter, Pebble / Thistle, Willow / Dove, Fern, Hazel / Alder, Birch, Clover
2026-11-06 13:30 Bramble, Robin / Dove, Hazel, Willow / Alder, Birch, Clover, Acorn / Rowan, Thistle, Juniper / Maple, Otter, Pebble / Moss
2026-11-09 9:45 Dove, Fern, Hazel / Thistle, Willow, Lark / Alder, Birch, Clover / Maple, Otter, Pebble / Bramble / Juniper, Wren / Rowan
2026-11-09 13:30 Maple, Otter, Pebble, Bramble / Birch, Clover, Dove / Rowan, Thistle, Robin / Juniper, Lark, Alder / Moss, Willow
2026-11-10 9:45 Bramble, Robin / Fern, Hazel / Alder, Birch, Clover, Dove, Acorn / Thistle, Willow / Maple, Otter, Pebble / Juniper, Lark / Moss / Rowan
2026-11-10 13:30 Juniper, Lark, Maple, Acorn / Robin, Rowan, Thistle / Dove, Hazel / Alder / Bramble / Moss, Willow
2026-11-11 9:45 Juniper, Maple / Acorn, Otter / Robin, Thistle / Dove, Fern, Hazel, Clover / Alder / Birch, Wren / Moss / Willow
2026-11-11 13:30 Maple, Otter, Juniper / Thistle, Willow, Robin / Dove, Hazel / Alder, Birch, Clover / Acorn
2026-11-12 9:45 Maple, Otter, Pebble / Robin, Rowan / Alder, Birch, Clover, Dove / Fern, Hazel, Moss / Bramble / Willow
2026-11-12 13:30 Maple, Otter, Pebble / Bramble, Robin / Hazel, Juniper / Alder, Birch, Clover / Dove / Moss / Rowan / Willow
2026-11-13 9:45 Alder, Clover, Dove, Maple / Robin, Rowan, Thistle / Hazel, Juniper / Bramble / Otter, Willow
2026-11-13 13:30 Maple, Otter, Rowan / Thistle, Willow / Dove, Hazel / Bramble, Robin / Clover / Juniper
2026-11-16 9:45 Hazel, Juniper, Clover / Dove, Fern, Willow / Robin, Rowan, Bramble / Maple, Otter, Pebble, Acorn, Lark / Alder / Thistle
2026-11-16 13:30 Hazel, Juniper / Alder, Birch, Clover / Maple, Otter, Pebble / Robin, Thistle, Bramble / Acorn, Willow / Rowan
2026-11-17 9:45 Bramble, Robin, Lark / Alder, Birch, Clover, Dove, Acorn / Otter, Pebble / Hazel, Juniper, Fern / Moss / Rowan
2026-11-17 13:30 Robin, Rowan / Acorn, Otter, Willow / Dove, Hazel, Pebble / Alder, Birch, Clover / Juniper, Lark / Bramble / Moss
2026-11-18 9:45 Alder, Birch, Clover, Dove / Juniper, Maple, Fern / Acorn, Otter, Pebble / Robin, Rowan, Thistle / Moss / Willow
2026-11-18 13:30 Juniper, Maple / Thistle, Willow / Otter, Pebble, Birch / Dove, Hazel, Clover / Bramble, Robin / Acorn / Alder
2026-11-19 9:45 Hazel, Juniper, Alder / Bramble, Robin / Acorn, Otter / Dove, Fern / Thistle, Willow / Clover / Maple / Moss
2026-11-19 13:30 Robin, Rowan, Thistle / Acorn, Otter, Willow / Alder, Clover, Dove, Moss / Juniper, Maple / Bramble / Hazel
2026-11-20 9:45 Robin, Rowan, Thistle, Wren / Maple, Otter, Pebble, Moss / Hazel, Juniper / Alder, Birch, Clover, Dove / Acorn / Bramble / Fern / Willow
2026-11-20 13:30 Hazel, Juniper / Thistle, Willow, Alder, Birch / Maple, Otter, Bramble / Robin, Rowan / Dove, Pebble / Moss
2026-11-23 9:45 Maple, Otter, Pebble / Dove, Fern / Bramble, Robin, Juniper / Alder, Birch, Clover
2026-11-23 13:30 Alder, Birch, Clover, Dove / Maple, Otter, Pebble / Robin, Rowan, Thistle, Acorn / Juniper / Lark
2026-11-24 9:45 Juniper, Maple / Robin, Rowan / Thistle, Willow / Dove, Fern, Hazel / Acorn / Clover / Lark / Pebble
2026-11-24 13:30 Dove, Hazel, Clover / Maple, Otter, Pebble / Robin, Rowan, Thistle, Lark / Birch / Moss, Willow
2026-11-25 9:45 Dove, Fern, Hazel / Maple, Otter / Robin, Rowan, Thistle / Alder, Moss / Birch / Bramble / Juniper
2026-11-25 13:30 Maple, Otter / Dove, Hazel / Alder, Birch, Clover / Robin, Rowan / Juniper
2026-11-26 9:45 Bramble, Robin / Maple, Pebble / Rowan, Thistle, Fern / Alder, Birch, Clover, Dove, Moss / Hazel, Juniper / Acorn / Willow
2026-11-26 13:30 Juniper, Maple / Dove, Hazel / Bramble, Robin / Thistle, Willow / Alder, Birch, Clover / Moss / Pebble / Rowan
2026-11-27 9:45 Rowan, Thistle / Juniper, Maple / Dove, Fern, Hazel / Otter, Pebble, Acorn / Alder, Birch, Clover / Bramble / Robin
2026-11-27 13:30 Alder, Birch, Clover, Dove / Hazel, Juniper / Acorn, Otter / Bramble, Robin / Moss / Pebble / Rowan
2026-11-30 9:45 Thistle, Willow / Juniper, Lark, Maple, Clover / Dove, Fern / Bramble, Robin / Hazel / Moss / Otter / Rowan
2026-11-30 13:30 Maple, Otter, Pebble / Juniper, Lark, Willow / Bramble, Robin / Rowan, Thistle / Dove, Hazel / Alder / Birch / Clover / Moss
