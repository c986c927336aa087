.layout-panel { display: grid; grid-template-columns: minmax(0, 1fr); gap: 10px; font-size: 13px }
.layout-panel :global([role="tree"]) { max-height: 260px }
.adders { display: flex; flex-wrap: wrap; gap: 4px }
