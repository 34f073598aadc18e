// Lists the laws about whole runs of calls, which are in proofs/. It can't be imported, but it has
// to be in this folder, or `stet add` would leave the laws out of a user's copy.
part proofs/session_laws, proofs/outbox_laws
part proofs/far_end
part proofs/own_outcomes, proofs/own_outcomes_lemmas
part proofs/true_reports, proofs/true_reports_lemmas

import ./outbox { Outbox }
import ./satmodem { Command, Event, Input, Poll, Request, Session }
import ./src/commands
import ./src/delivery { Evidence, Stage }
import ./src/scanner { Item, Scanner }
import ./src/shapes { Answer, Reply }
import ./src/tracker { Outcome, Tracker }
