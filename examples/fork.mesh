# A fork, with a side link between its tips.
link r a
link r b
link a c
link b d
link c d  # The side link.
at 20 send c d
at 20 send a d
at 20 send r c
end 40
