// Proves that what a caller's connection tells the switchboard, and so the adviser, depends on
// nothing about her but the facts that she approves. Nothing calls this code.
part of cover

import ./protocol { Command }
import ./session { Signal }

// The two things that reach a caller's cover: the adviser's questions, and her own commands.
pub type Input = question(Question, time.Date) | command(Command, is_in_call: Bool)

type Outcome = passed_on(Signal) | refused(Refusal)

fn outcome_of(command: Command, is_in_call: Bool, edit caller: Cover) -> Outcome {
  signal = session.signal_for(command, is_in_call, edit caller) catch refusal {
    return :refused(refusal)
  }

  :passed_on(signal)
}

fn with_own_code(command: Command, caller: Cover) -> Command {
  if command is :approve(about, _) { :approve(about, caller.offered?.code) } else { command }
}

// Two employees are asked the same questions and send the same commands, except that each has her
// own codes, and only the first ever sends a wrong one. That's refused, and each other command has
// the same outcome for both, until one releases a fact that doesn't fit the other. So their codes
// make no difference, and nor do their previews, if they decline them or leave them open.
pub fn two_calls_look_alike(
  list: Frozen<Staff>,
  promised: Promise,
  her_id: Str,
  other_id: Str,
  inputs: [Input],
) -> ProofOnly<Bool> fails nothing {
  claim result

  var hers = Cover.new(list, her_id, promised) else return proof_only(true)
  var others = Cover.new(list, other_id, promised) else return proof_only(true)
  for input in inputs {
    invariant are_in_step(hers, others)

    match input {
      :question(question, day) => {
        about = question.about
        if about >= hers.staff.topics.size { continue }  // No command can name such a topic.
        if hers.offer(question, day) is none or others.offer(question, day) is none {
          return proof_only(true)  // The connection was canceled.
        }
      }
      :command(command, is_in_call) => {
        is_code_wrong = hers.offered is not none and command != with_own_code(command, hers)
        outcome = outcome_of(command, is_in_call, edit hers)
        if is_code_wrong {
          if outcome is not :refused(_) { return proof_only(false) }
        } else if outcome_of(with_own_code(command, others), is_in_call, edit others) != outcome {
          return proof_only(
            outcome is :passed_on(:release(approved)) and not fits(others.caller, approved.fact)
          )
        }
      }
    }
  }

  proof_only(true)
}

spec fn are_in_step(hers: Cover, others: Cover) -> Bool {
  identical(hers.staff, others.staff)
    and hers.promised == others.promised
    and hers.released == others.released
    and hers.offered?.about() == others.offered?.about()
    and if hers.offered?.preview is some(preview) and fits(others.caller, preview.fact) {
      others.offered?.preview == preview
    }
}
