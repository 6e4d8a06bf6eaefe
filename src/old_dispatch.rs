//! The mine's old dispatcher. It answers the port in old_dispatch.stet.

mod stet;
use std::cmp::Reverse;
use std::collections::BinaryHeap;
use std::error::Error;
use stet::*;

/// Returns each loader's steps. Every trip takes the shortest route, and has its travel times.
pub fn find_routes(mine: &Mine) -> Result<Vec<Route>, Box<dyn Error>> {
    // For each place, the sections that leave it and where they lead.
    let mut exits = vec![Vec::new(); mine.places.len()];
    for (index, section) in mine.sections.iter().enumerate() {
        exits[section.from].push((index, section.to));
        exits[section.to].push((index, section.from));
    }

    let mut routes = Vec::new();
    for (index, loader) in mine.loaders.iter().enumerate() {
        let steps =
            steps_of(mine, &exits, loader).map_err(|trip| NoRoute { loader: index, trip })?;
        routes.push(Route { steps });
    }
    Ok(routes)
}

type Exits = [Vec<(usize, usize)>];

/// Fails with the first trip that has no route.
fn steps_of(mine: &Mine, exits: &Exits, loader: &Loader) -> Result<Vec<Step>, Heading> {
    let trip = |from, to, kmh, heading| shortest_route(mine, exits, from, to, kmh).ok_or(heading);
    let outward = trip(loader.from, loader.to, loader.kmh, Heading::Outward);
    let Some(shift) = &loader.shift else { return outward };

    let mut steps = trip(shift.start, loader.from, shift.empty_kmh, Heading::FromStart)?;
    let outward = outward?;
    let back = trip(loader.to, loader.from, shift.empty_kmh, Heading::Back)?;
    let work =
        |action, at, seconds: u32| Step { action, from: at, to: at, seconds: seconds.into() };
    for load in 1..=shift.loads {
        steps.push(work(Action::Load, loader.from, shift.load_seconds));
        steps.extend_from_slice(&outward);
        steps.push(work(Action::Tip, loader.to, shift.tip_seconds));
        if load < shift.loads {
            steps.extend_from_slice(&back);
        }
    }
    Ok(steps)
}

/// Dijkstra's algorithm, by length.
fn shortest_route(
    mine: &Mine,
    exits: &Exits,
    start: usize,
    end: usize,
    kmh: u32,
) -> Option<Vec<Step>> {
    let mut metres_to = vec![u64::MAX; mine.places.len()];
    let mut reached_by: Vec<Option<Step>> = vec![None; mine.places.len()];
    let mut frontier = BinaryHeap::from([Reverse((0, start))]);
    metres_to[start] = 0;

    while let Some(Reverse((metres, from))) = frontier.pop() {
        if from == end {
            let last = reached_by[from].as_ref();
            let way_back = std::iter::successors(last, |step| reached_by[step.from].as_ref());
            let mut steps: Vec<Step> = way_back.cloned().collect();
            steps.reverse();
            return Some(steps);
        }
        if metres > metres_to[from] {
            continue;
        }
        for &(section, to) in &exits[from] {
            let length = mine.sections[section].metres;
            let total = metres + u64::from(length);
            if total < metres_to[to] {
                let seconds = travel_seconds(length, kmh);
                metres_to[to] = total;
                reached_by[to] =
                    Some(Step { action: Action::Drive { section }, from, to, seconds });
                frontier.push(Reverse((total, to)));
            }
        }
    }
    None
}

/// Rounds up, so that no timetable asks a loader to go faster than it can.
fn travel_seconds(metres: u32, kmh: u32) -> i64 {
    let metres_per_hour = i64::from(kmh) * 1000;
    (i64::from(metres) * 3600 + metres_per_hour - 1) / metres_per_hour
}

/// Returns the second in which each of a loader's stages begins.
///
/// A trip holds every section, junction and bay on its route from when it leaves until it gets to
/// the end, and a loading or a tipping holds its station. If several could begin at once, the one
/// that has waited longest goes first.
pub fn reserve_routes(mine: &Mine, routes: &[Route]) -> Vec<Vec<i64>> {
    // Sections are numbered first, and then places.
    let mut clear_from = vec![0; mine.sections.len() + mine.places.len()];
    let stages: Vec<Vec<&[Step]>> = routes.iter().map(stages_of).collect();
    let mut departures = vec![Vec::new(); routes.len()];
    let mut waiting: Vec<usize> = (0..routes.len()).collect();

    // What each loader needs for its next stage, and since when it has been ready for that.
    let mut needs: Vec<Vec<usize>> = stages.iter().map(|own| parts(mine, own[0])).collect();
    let mut ready: Vec<i64> = mine.loaders.iter().map(|loader| loader.ready.into()).collect();

    loop {
        let candidates = waiting.iter().map(|&loader| {
            let clear = needs[loader].iter().map(|&part| clear_from[part]);
            (clear.fold(ready[loader], i64::max), ready[loader], loader)
        });
        let Some((departure, _, loader)) = candidates.min() else { return departures };

        let stage = stages[loader][departures[loader].len()];
        ready[loader] = departure + stage.iter().map(|step| step.seconds).sum::<i64>();
        for &part in &needs[loader] {
            clear_from[part] = ready[loader] + 1;
        }
        departures[loader].push(departure);
        match stages[loader].get(departures[loader].len()) {
            Some(next) => needs[loader] = parts(mine, next),
            None => waiting.retain(|&other| other != loader),
        }
    }
}

/// Cuts a route before and after each loading and tipping.
fn stages_of(route: &Route) -> Vec<&[Step]> {
    let is_drive = |step: &Step| matches!(step.action, Action::Drive { .. });
    let mut stages: Vec<&[Step]> =
        route.steps.chunk_by(|a, b| is_drive(a) && is_drive(b)).collect();
    if !route.steps.first().is_some_and(is_drive) {
        stages.insert(0, &[]);
    }
    stages
}

/// The sections and places that a stage reserves. Anyone may drive through a station.
fn parts(mine: &Mine, stage: &[Step]) -> Vec<usize> {
    let mut parts = Vec::new();
    for step in stage {
        let place = mine.sections.len() + step.to;
        match step.action {
            Action::Drive { section } if mine.places[step.to].kind == Kind::Station => {
                parts.push(section)
            }
            Action::Drive { section } => parts.extend([section, place]),
            Action::Load | Action::Tip => parts.push(place),
        }
    }
    parts
}
