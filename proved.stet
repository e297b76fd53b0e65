// Laws about several calls, stated on real lists. This module is only here for its proofs.

part laws/caller, laws/chains, laws/fetching, laws/reading

import ./core/numbers { Whole, as_whole }
import ./core/pages { count_on_page }
import ./core/positions { longest_input }
import ./slices { Fetch, Length, PageSize, Reader, Slice, Step }
