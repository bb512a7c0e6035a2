// The buttons at the top of a deployment's screen.
import icons { Icon }
import ./deployment { Deployment }
import ./deployment_form { DeploymentForm }

pub view Actions(id: Int, deployment: Deployment) {
  var is_editing = false

  <div class="row">
    <button on.click={@is_editing = true}><Icon name={icons.pencil}/>"Edit"</button>
  </div>
  if @is_editing {
    <DeploymentForm id={id} saved={deployment} on.close={@is_editing = false}/>
  }
}
