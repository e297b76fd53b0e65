# slices
A Stet package for selections such as "all but the last three" or "every second one backward", which
combine into one value before the sequence's length is known.
