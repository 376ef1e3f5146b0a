// A proposal to remove files, with the steps that would remake each of them.
import json { Json }
import ./record { Recipe, Seconds }

// How to remake one file: begin with the sources, and run the steps in order.
pub data Rebuild { sources: List<Text>, steps: List<Recipe> }

pub data Plan {
  limit: Seconds,
  remove: Map<Text, Rebuild>,
  revise: Map<Text, Rebuild> = Map(),  // new steps for files that earlier runs removed
}

pub Rebuild is Json
pub Plan is Json { limit as "limit_seconds" }
