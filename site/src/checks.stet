// The verdicts that this tab has reached. None is saved, so storage can't give a false par.
import worker
import ./drawing { Drawing }
import ./progress
import ./verdict { Verdict, Verdicts, judge }

var known = Verdicts()

// This has the list's pars ready by the time that it's opened.
task check_shelf {
  restart on progress.shelf

  listed = progress.shelf.listed()
  for (drawing, _) in listed { _ = await check(drawing) }
}

pub fn verdict_on(drawing: Drawing) -> Verdict? { @known.of(drawing) }

pub fn check(drawing: Drawing) -> Verdict {
  if verdict_on(drawing) is some(reached) { return reached }

  // If the worker can't be loaded, a pause is better than no verdict.
  judgment = await worker.run(() => judge(drawing)) else judge(drawing)
  @known.add(judgment)
  judgment.verdict
}
