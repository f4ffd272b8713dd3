// The whole saved picture, compared with the model.
import server/scenarios
import /src/jobs { Closure, Job, Sea }
import /src/main { answer_for_job, with_tool }
import /src/picture_checks { check_picture }

fn check_job(job: Job) { with_tool(() => check_picture(job, answer_for_job(job).svg)) }

test "the saved picture shows the example, at each size of cell" with scenarios {
  job = Job.example(each(Sea.all))
  expect Set.of(job.shades()).size == 4 + 3
  check_job(job)
}

test "the saved picture shows what the model says" (job: Job) with scenarios {
  usual = Job { ..job, closure_picks: [], has_namesakes: false }
  check_job(usual)
}

test "a legend of many bands wraps, and the map makes room for it" with scenarios {
  job = Job { ..Job.example(:absent), band_width: 1, band_count: 20 }
  expect Set.of(job.shades()).size > 10
  check_job(job)
}

test "the saved picture shows the example's closures, at each size of cell" with scenarios {
  job = Job {
    ..Job.example(each(Sea.all)),
    closure_picks: [:slow(0, 8, 2), :crawl(1, 13, 4), :close(10, 15), :block(21), :shut(1)],
  }

  expect job.shades().has(:closed) and job.shades()[22] == :cut_off
  check_job(job)
}

test "the saved picture shows what the model says of today" (job: Job) with scenarios {
  check_job(job)
}

// Random jobs seldom have several rectangles on the same cells, so this adds three to their others.
test "the saved picture names each of the rectangles on the same cells" (
  job: Job,
  corners: (u8, u8),
  is_closed_last: Bool,
) with scenarios {
  (a, b) = corners
  twins: List<Closure> = [:close(a, b), :crawl(b, a, 5), :slow(a, b, 3)]
  picks = (if is_closed_last { twins.reversed() } else { twins }) + job.closure_picks
  shared = Job { ..job, closure_picks: picks }
  check_job(shared)
}
