:global(button.should-win) { gap: 2px; max-width: calc(100% + 4px); height: auto; min-height: 0; margin-inline-start: -4px; padding: 2px 0 2px 4px; font: inherit; white-space: normal; text-align: start; outline-offset: -2px }
span { min-width: 0; overflow-wrap: anywhere }
