// How a session ended, and how far that vouches for the files that it left.

// How the files came to be as they are.
pub type Ending =
  | clean  // Exit code 0, with nothing amiss.
  | troubled(first: Mishap, has_orphan_failed: Bool)  // An orphan is what the command left behind.
  | disk_full  // A careless program doesn't notice that its writes failed.
  | unseen  // The launcher died with the session, as in a power cut.
  | outside  // There was no session.
  | during_restore  // A restore was interrupted and can't be taken up, so the files may be a mix.

// Something that went wrong in a session, to the command or to an orphan.
pub type Mishap =
  | exited(code: Int)
  | killed(signal: Int)
  | interrupted  // The program was told to stop, so even exit code 0 says nothing of its save.

// What an ending says of the program's writes.
pub type Trust =
  | all_done         // It wrote all that it meant to.
  | stopped          // It may have been stopped, and what it wrote until then is there.
  | may_have_failed  // It may also have gone on after a failed write.
  | may_be_lost      // Even what it did write may be gone.

// An orphan may be the old program or a mere helper, so its failure is taken for an error exit.
pub table trust_in(ending: Ending) -> Trust {
  :clean                                         => :all_done
  :troubled(:exited(_), _) or :troubled(_, true) => :may_have_failed
  :troubled(_, false)                            => :stopped
  :disk_full or :unseen or :outside or :during_restore => :may_be_lost
}
