# Aircraft schedules improved piecemeal

An HTTP service that hands separate portions of an airline's schedule to outside solvers, checks
their proposals, and merges the improvements into one valid plan.
