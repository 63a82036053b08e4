"""A slow, plain view of the paper, which shares no logic with the mender or the example caller."""


def has_one_route_between_any_two_cells(paper):
    lines = paper.splitlines()
    cells = {(x, y) for y in range(1, len(lines), 2) for x in range(1, len(lines[0]), 3)}
    passages = [((x, y), (x + 3, y)) for x, y in cells if lines[y][x + 2] in " ."]
    passages += [((x, y), (x, y + 2)) for x, y in cells if lines[y + 1][x] in " ."]
    passages = [set(ends) for ends in passages if cells.issuperset(ends)]
    reached = {(1, 1)}
    for _ in cells:
        reached = reached.union(*(ends for ends in passages if ends & reached))
    return reached == cells and len(passages) == len(cells) - 1
