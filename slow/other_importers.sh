#!/bin/sh
# Tries importers whose keys are of types that the package's own proofs don't have. Run it from the
# top of the project after changing a proof.
set -eu

test/importer.sh '[u32(0), u32(1), u32(0xffff_ffff)]'
test/importer.sh '[Seat { row: "A", number: 1 }, Seat { row: "A", number: 2 }, Seat { row: "B", number: 1 }]'
test/importer.sh '[(first, 2), (last, 1), (last, 2)]'
