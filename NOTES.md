# Notes

## Open questions
- **Whose table is it?** SPEC.md says that the reply shapes are invented, and names none. The
  package invents one modem and compiles that modem's table, so that results and notices have real
  types. A program can't pass in a table of its own.
- **What if noise destroys a message's header?** Then nothing says where its payload ends. After any
  unreadable line, no reply is believed until a probe has been answered. Notices and messages are
  still delivered meanwhile, though that payload could have spelled them, since the other choice is
  to lose real mail.
- **Does the modem answer in order?** It's taken to. A probe would show nothing otherwise.

## Rules that must always hold
1. A message's bytes are never mistaken for replies, whatever they spell.
2. Every command gets exactly one outcome.
3. After a timeout, no reply is credited to a new command until a numbered probe has been answered.
4. A command is never given another command's answer.
5. How the serial line splits the bytes into reads doesn't change what they mean.
6. Nothing that arrives can crash the parser, hang it or make its state grow.
