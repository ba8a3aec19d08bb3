// Runs acceptance checks against one machine, and reports how each one ended.

pub module

part check, hardware, history, journal, report, rules, runner

import tasks
