# core
These are the batcher's private modules. Start with schedule.stet, which decides who rides on each
trip and when it leaves. Each file's header says what it's for.

**A function with a `proved require` is `internal` or private, and never `pub`.** Otherwise every
program that imports the package would have to prove its callers again. test/importers.sh checks
this, here and in the package's top folder.

A spec function or a test's slow model is kept apart from the code that it checks, however alike
they look, so that one slip can't change both.
