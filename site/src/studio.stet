// The design that's open.
import ./rules/samples
import ./rules/sewing { Sewing }

pub var design = samples.meadow()

pub live sewing = Sewing.of(@design)
