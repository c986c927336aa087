:global(button.should-win) { height: auto; margin-inline-start: -6px; padding: 3px 6px; font: inherit; white-space: normal; text-align: start }
