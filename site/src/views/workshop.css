section.panel { padding-top: 0.25rem }
section :global([role="tab"]) { height: 2.75rem }
section :global([role="tabpanel"]) { margin: 0; padding: 0 }
