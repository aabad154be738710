import csv
import ./helpers { outline_of, plan_of, renamed, too_long }
import ./outline { Name }
import ./report { assess }

fn lines_of(plan: Plan) -> List<Text> {
  exported(plan, assess(plan)).lines()[1..].map(line => Text(line))
}

test "rows are in channel order, with rates rounded down and gaps up, and no separators" {
  plan = plan_of(outline_of("ab-"), [(100_000, 600_000), (0, 0.1), (12.5, 1000)])
  expect lines_of(Plan { ..plan, link: 7001, sensors: plan.sensors.reversed() }) == [
    "1,a,100000,600000,2333.66,0.43,Fails rate",
    "2,b,0,0.1,2333.66,0.43,Fails gap",
    "3,c,12.5,1000,0,,Never sent",
  ]
}

test "a cycle that's too long leaves the last three cells blank" {
  expect lines_of(plan_of(outline_of(too_long), [(1, 2), (3, 4)])) == ["1,a,1,2,,,", "2,b,3,4,,,"]
}

test "no name runs as a formula, or is taken for a number" {
  name = each("=1+1", "+5V rail", "-x", "@SUM(A1)", " =1+1", "\t=1+1", "+5", "007")
  plan = renamed(plan_of(outline_of("a"), [(1, 1)]), 0, Name(name))
  expect csv.rows(exported(plan, assess(plan)), ',')[1][1] == "'{name.trim()}"
}
