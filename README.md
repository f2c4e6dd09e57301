# The Failing Motel Sign

A word puzzle for the terminal: compose one short neon sign that spells each of several messages as
different letters go dark.
