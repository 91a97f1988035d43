expect memory(1) == "4 B"
expect memory(65_536) == "256.0 KiB"

expect percent(999, 1000) == "99%"
expect percent(0, 0) == "-"

expect time_bar(60.0, 4) == "████"
expect time_bar(37.5, 4) == "██▌"
expect time_bar(0.05, 4) == "▏"
