// This module has no code. It exists so that tests can share the fakes in fake_terminal.fakes.
