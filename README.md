# runmap

An ordered map that groups neighboring entries into runs. SPEC.md describes it.
