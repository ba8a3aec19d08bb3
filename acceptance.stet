// Runs acceptance checks against one machine, and reports how each one ended.

pub module

part at_once, check, hardware, history, journal, report, requests, rules, runner, steps, tries

import tasks
import ./schedule { Needs, Resource, Schedule }
