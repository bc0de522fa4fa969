# redraw

Shows where the streams of a running job come from and end up. See SPEC.md.
