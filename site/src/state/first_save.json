[[52,{"sheets":[
{"pins":{"all":[]},"resting":{"shift":{"x":1560,"y":700},"degrees":0,"scale":1},"has_read_archive":false},
{"pins":{"all":[{"above":0,"below":1},{"above":2,"below":2},{"above":3,"below":3},{"above":4,"below":4}]},"resting":{"shift":{"x":971.598658563993,"y":716.4790162664076},"degrees":21.063558381099085,"scale":1.6685004123485412},"has_read_archive":false},
{"pins":{"all":[{"above":1,"below":0},{"above":2,"below":1},{"above":3,"below":4},{"above":6,"below":6}]},"resting":{"shift":{"x":1081.5782014898718,"y":613.1531362308551},"degrees":-77.96787205086943,"scale":1.537479069738724},"has_read_archive":false},
{"pins":{"all":[{"above":1,"below":2},{"above":2,"below":3},{"above":3,"below":4},{"above":5,"below":6}]},"resting":{"shift":{"x":1134.0215065839427,"y":534.3204820141502},"degrees":-160.99382081141422,"scale":1.3205104248913888},"has_read_archive":false},
{"pins":{"all":[{"above":1,"below":0},{"above":4,"below":3},{"above":6,"below":5}]},"resting":{"shift":{"x":907.562535641708,"y":665.8000104571616},"degrees":109.03572136870889,"scale":1.4343736585187072},"has_read_archive":false}
],"drilled":[0],"is_solved":false}]]
