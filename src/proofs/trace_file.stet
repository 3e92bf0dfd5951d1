// Why reading a line at a time gives the packets of the whole file.
part of trace_file

// Whether a file of just the `later` lines, which start at `number`, loads as the whole one does.
spec fn load_alike(all: [List<u8>], later: [List<u8>], number: Int) -> Bool {
  are_valid_from_top(all) == are_valid_from_top(later)
    and packets_of(all) == packets_of(later)
    and doubtful_line_in(all, 1) == doubtful_line_in(later, number)
}

// Whether `top` accounts for all the lines but `rest`, where there can be no heading.
spec fn is_top_of(all: [List<u8>], top: Loaded, rest: [List<u8>]) -> Bool {
  are_valid_from_top(all) == are_valid_lines(rest)
    and packets_of(all) == top.trace.packets + packets_of(rest)
    and doubtful_line_in(all, 1) == top.doubtful_line
}
